import test_tabs { css, open_tab, wait }
import ./helpers { blue_moon, finish_trial, heading, open_link }

data Refusing {}

Refusing is Copier {
  fn put(self, _text: Str) -> Copier.put { :refused }
}

test "every crown's link can be copied, and opens that crown for a friend" with test_tabs {
  (opened, query, title) = each<(Text, Text, Text)>(
    ("/", "/?crown=1", "No. 1 First Light"),
    ("/?crown=37&other=1#here", "/?crown=37", "No. 37 Misty Garland"),
    (blue_moon + "&crown=2", blue_moon, "Studio Crown"),
    (blue_moon + "&title=Blue+Moon", blue_moon + "&title=Blue%20Moon", "Blue Moon"),
  )

  tab = open_link(opened)
  tab.click("Copy link")
  wait(100ms)
  expect tab.copied() == "https://page.test{query}"
  expect tab.is_visible("Link copied.") and tab.count(css("dialog")) == 0
  friend = open_tab(query, browser: "friend")
  finish_trial(friend)
  expect heading(friend) == title
}

test "if copying is refused, the link is shown" with test_tabs, Copier = Refusing {} {
  tab = open_link("/?crown=5")
  tab.click("Copy link")
  wait(100ms)
  expect tab.value(css("textarea")).ends_with("/?crown=5") and tab.is_focused(css("textarea"))
  expect not tab.is_visible("Link copied.")
  tab.click("Done")
  expect tab.count(css("dialog")) == 0
}
