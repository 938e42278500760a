import test_tabs { BrowserTab, css }
import ./helpers { hurry_through, open_game }

with test_tabs

fn totals(tab: BrowserTab) -> Text {
  tab.click("Album")
  tab.texts(css(".album header p")).join("")
}

test "after a save has failed and another tab has saved, the next save keeps both tabs' portraits" {
  set_time_limit(120s)
  first = open_game("/?crown=1")
  first.set_storage_full(true)
  hurry_through(first, [3])
  first.click("Dismiss")
  first.set_storage_full(false)
  second = open_game("/?crown=2")
  hurry_through(second, [3])
  second.close()
  first.click("Next crown")
  for control in ["Album", "Play Twins"] { first.click(control) }
  hurry_through(first, [3, 3])
  first.click("Next crown")
  hurry_through(first, [5, 3, 2])
  first.reload()
  expect totals(first) == "4 portraits, 12 stars"
}
