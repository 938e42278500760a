import test_tabs { css, open_tab, wait }
import ./helpers { closest, crown, flock, tally }

with test_tabs

test "the first screen shows the first request, and the turtle as it begins" {
  tab = open_tab("/")
  expect tab.is_visible("First Light")
  expect tab.attribute(css(".wanted svg"), "aria-label")
    == "Wanted: blue, yellow, white, yellow, white, yellow, orange"
  expect crown(tab) == "WYWYWYW" and flock(tab) == "YWYBOW"
  expect tally(tab) == ["5 of 7", "0", "1"]
  expect tab.is_disabled("Undo") and tab.is_disabled("Start over")
}

test "each pair of fliers takes its turn in the glow" {
  tab = open_tab("/")
  for pair in ["YW", "WY", "YB", "BO", "OW", "YW", "YW"] {
    expect closest(tab) == pair
    wait(1.6s)
  }
}

test "a blink swaps the drinkers for the two fliers in the glow, and Undo swaps them back" {
  tab = open_tab("/")
  wait(6.4s)
  tab.click("Blink")
  expect crown(tab) == "WYWYWYO" and flock(tab) == "YWYBWW"
  expect tally(tab) == ["6 of 7", "1", "1"]
  tab.click("Undo")
  expect crown(tab) == "WYWYWYW" and flock(tab) == "YWYBOW"
  expect tally(tab) == ["5 of 7", "0", "1"]
}

test "a press on the picture blinks too, and Start over takes back every blink" {
  tab = open_tab("/")
  tab.click(css(".stage"))
  wait(3.2s)
  tab.click(css(".stage"))
  expect tally(tab)[1] == "2"
  tab.click("Start over")
  expect crown(tab) == "WYWYWYW" and flock(tab) == "YWYBOW" and tally(tab)[1] == "0"
}
