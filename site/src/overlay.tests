import test_tabs { css, wait }
import ./helpers { blink_at, open_game, read_album, skip_to }

with test_tabs

test "the portrait doesn't replace an album that was opened just after the winning blink" {
  tab = open_game()
  blink_at(tab, 3)
  tab.click("Album")
  wait(2s)
  expect read_album(tab).totals == "1 portrait, 3 stars"
}

test "no portrait comes up if the winning blink is undone at once" {
  tab = open_game()
  blink_at(tab, 3)
  tab.click("Undo")
  wait(2s)
  expect tab.count(css("dialog")) == 0
}

test "a portrait that has been closed stays closed" {
  tab = open_game()
  blink_at(tab, 3)
  for key in ["space", "escape"] { tab.press(key) }
  wait(2s)
  expect tab.count(css("dialog")) == 0
}

test "however soon the portrait is opened and closed, it doesn't come back" {
  tab = open_game()
  skip_to(tab, 3)
  blink_at(tab, 3)
  wait(each(0ms, 300ms, 1s))
  if tab.count(css("dialog")) == 0 { tab.click("Portrait") }
  tab.press("escape")
  wait(2s)
  expect tab.count(css("dialog")) == 0
}
