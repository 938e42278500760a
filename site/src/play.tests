import test_tabs { css, wait }
import ./helpers {
  blink_at, closest, copy_of_first_light, finish_scramble, heading, hurry_through, open_game,
  open_link, read_album, skip_to, tally, untitled_trio, win_with,
}

with test_tabs

test "a hint doesn't outlast Undo or Start over, and can't be asked for in a scramble" {
  tab = open_game()
  for control in ["Undo", "Start over"] {
    blink_at(tab, 4)
    tab.click("Hint")
    expect tab.count(css(".star")) == 2
    tab.click(control)
    expect tab.count(css(".star")) == 0 and helpers.status(tab).starts_with("Blink, and")
  }

  for key in ["space", "h"] { tab.press(key) }
  finish_scramble(tab)
  expect tally(tab)[1] == "1" and tab.count(css(".star")) == 0
}

test "without a link, the page opens the first crown that has no portrait" {
  win_with(open_game(), [3])
  expect heading(open_game()) == "No. 2 The Quarrel"
}

test "Next crown passes over those that are won, and the bare address goes back to the first" {
  tab = open_game("/?crown=3")
  hurry_through(tab, [3, 3])
  tab.visit("/?crown=2")
  hurry_through(tab, [3])
  tab.click("Next crown")
  expect heading(tab) == "No. 4 Two Violets"
  tab.visit("/")
  expect heading(tab) == "No. 1 First Light"
}

test "the portrait doesn't replace an album that was opened just after the winning blink" {
  tab = open_game()
  blink_at(tab, 3)
  tab.click("Album")
  wait(2s)
  expect read_album(tab).totals == "1 portrait, 3 stars"
}

test "the flock waits while the tab is hidden" {
  tab = open_game()
  wait(200ms)
  tab.hide()
  wait(5s)
  tab.show()
  wait(200ms)
  expect closest(tab) == "YW"
}

test "a key that's held down makes one blink, whether or not it wins, and does nothing more" {
  set_time_limit(120s)

  // After a pause, the key's first repeat comes when the scramble is over and any portrait is open.
  (key, is_on_button, is_flock_held, pause) = each(
    ("space", false, true, 0s),
    ("space", true, true, 0s),
    ("enter", true, true, 0s),
    ("space", false, false, 4s),
  )

  (place, portraits) = each((0, 0), (3, 1))
  tab = open_game()
  if is_flock_held { tab.press("f") }
  skip_to(tab, place)
  if is_on_button { tab.focus("Blink") }
  tab.key_down(key)
  wait(pause)
  for _ in 0..20 {
    wait(200ms)
    tab.key_repeat(key)
  }

  tab.key_up(key)
  wait(4s)
  expect heading(tab) == "No. 1 First Light" and tally(tab)[1] == "1"
  expect tab.count(css("dialog.portrait")) == portraits
}

test "however soon the portrait is opened and closed, it doesn't come back" {
  tab = open_game()
  skip_to(tab, 3)
  blink_at(tab, 3)
  wait(each(0ms, 300ms, 1s))
  if tab.count(css("dialog")) == 0 { tab.click("Portrait") }
  tab.press("escape")
  wait(2s)
  expect tab.count(css("dialog")) == 0
}

test "Space on a button presses that button, and doesn't blink" {
  tab = open_game()
  tab.press_in("Hold", "space")
  finish_scramble(tab)
  expect tab.attribute("Hold", "aria-pressed") == "true" and tally(tab)[1] == "0"
}

test "a studio crown gets hints, and one that's asked for during the search comes when it's over" {
  tab = open_link(untitled_trio)
  hurry_through(tab, [0, 2])
  for control in ["Undo", "Hint"] { tab.click(control) }
  expect helpers.status(tab) == "Looking for the best pair…" and tab.count(css(".star")) == 0
  wait(100ms)
  expect helpers.status(tab).starts_with("Blink for the starred") and tab.count(css(".star")) == 2
}

test "a studio crown gets both warnings, and neither outlasts its position" {
  (address, route, warning) = each<(Text, List<Int>, Text)>(
    (copy_of_first_light, [2], "The Sulphur on the left crest will never"),
    ("/?from=YWWYWWY&flock=OBBOOG&to=WYOBOYW", [0, 0, 5], "No blinks can make the crown"),
  )

  tab = open_link(address)
  hurry_through(tab, route)
  expect helpers.status(tab).starts_with(warning) and tab.is_disabled("Hint")
  tab.click("Undo")
  expect tab.count(css(".hopeless, .spoiled")) == 0 and not tab.is_disabled("Hint")
}
