import test_tabs { css, open_tab, wait }
import ./helpers { blink_at, closest, crown, finish_scramble, flock, status, tally }

with test_tabs

test "the first screen shows the first request, and the turtle as it begins" {
  tab = open_tab("/")
  expect tab.is_visible("First Light")
  expect tab.attribute(css(".wanted svg"), "aria-label")
    == "Wanted: blue, yellow, white, yellow, white, yellow, orange"
  expect crown(tab) == "WYWYWYW" and flock(tab) == "YWYBOW"
  expect tally(tab) == ["5 of 7", "0", "1"]
  expect tab.is_disabled("Undo") and tab.is_disabled("Start over")
}

test "each pair of fliers takes its turn in the glow" {
  tab = open_tab("/")
  for pair in ["YW", "WY", "YB", "BO", "OW", "YW", "YW"] {
    expect closest(tab) == pair
    wait(1.6s)
  }
}

test "a blink swaps the drinkers for the two fliers in the glow, and Undo swaps them back" {
  tab = open_tab("/")
  blink_at(tab, 4)
  expect status(tab) == "Julia takes the right eye and White the left eye."
  expect crown(tab) == "WYWYWYO" and flock(tab) == "YWYBWW"
  expect tally(tab) == ["6 of 7", "1", "1"]
  tab.click("Undo")
  expect crown(tab) == "WYWYWYW" and flock(tab) == "YWYBOW"
  expect tally(tab) == ["5 of 7", "0", "1"]
}

test "a press on the picture blinks too, and Start over takes back every blink" {
  tab = open_tab("/")
  tab.click(css(".stage"))
  finish_scramble(tab)
  tab.click(css(".stage"))
  finish_scramble(tab)
  expect tally(tab)[1] == "2"
  tab.click("Start over")
  expect crown(tab) == "WYWYWYW" and flock(tab) == "YWYBOW" and tally(tab)[1] == "0"
}

test "the report of a quarrel gives each butterfly's last perch" {
  tab = open_tab("/")
  blink_at(tab, 2)
  expect crown(tab) == "BYYYWYW"
  expect status(tab) == "Morpho takes the left eye, Sulphur the left crest and White the right eye."
}

test "all thirteen butterflies stay in the picture, and a second press in a scramble is ignored" {
  tab = open_tab("/")
  always(
    () => tab.count(css(".actors [data-species]")) == 13,
    () => {
      tab.click(css(".stage"))
      wait(300ms)
      tab.click(css(".stage"))
      wait(5s)
    },
  )
  expect tally(tab)[1] == "1" and crown(tab) == "YYWYWYW"
}

test "Undo in the middle of a scramble takes back just that blink" {
  tab = open_tab("/")
  blink_at(tab, 0)
  tab.click("Blink")
  wait(500ms)
  tab.click("Undo")
  wait(5s)
  expect tally(tab)[1] == "1" and crown(tab) == "YYWYWYW" and flock(tab) == "WWYBOW"
}
