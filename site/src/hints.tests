import test_tabs { css, wait }
import ./helpers {
  blink_at, copy_of_first_light, finish_scramble, hurry_through, letters, open_game, open_link,
  status, tally, untitled_trio,
}

with test_tabs

test "a hint stars the pair to blink for, until the next blink" {
  tab = open_game()
  blink_at(tab, 4)
  tab.click("Hint")
  expect status(tab) == "Blink for the starred White and Sulphur. The crown is 2 blinks away."
  expect letters(tab, ".hinted") == "WY"
  blink_at(tab, 1)
  expect tab.count(css(".star")) == 0
  tab.click("Hint")
  expect status(tab) == "Blink for the starred Julia and Morpho. The crown is 1 blink away."
}

test "a hint doesn't outlast Undo or Start over, and can't be asked for in a scramble" {
  tab = open_game()
  for control in ["Undo", "Start over"] {
    blink_at(tab, 4)
    tab.click("Hint")
    expect tab.count(css(".star")) == 2
    tab.click(control)
    expect tab.count(css(".star")) == 0 and status(tab).starts_with("Blink, and")
  }

  for key in ["space", "h"] { tab.press(key) }
  finish_scramble(tab)
  expect tally(tab)[1] == "1" and tab.count(css(".star")) == 0
}

test "a crown that's further away than its par still gets a hint" {
  tab = open_game("/?crown=12")
  blink_at(tab, 2)
  expect status(tab) == "Purplewing takes the right eye and Malachite the left eye."
  tab.click("Hint")
  expect status(tab).ends_with("The crown is 8 blinks away.")
}

test "a blink that spoils the crown is pointed out at once, and Undo mends it" {
  tab = open_game()
  blink_at(tab, 2)
  expect status(tab)
    == "The Sulphur on the left crest will never give way to a White. Undo, and try another pair."
  expect tab.count(css(".spoiled")) == 1 and tab.is_disabled("Hint")
  tab.click("Undo")
  expect status(tab).starts_with("Blink, and")
    and tab.count(css(".spoiled")) == 0
    and not tab.is_disabled("Hint")
}

test "a crown that's out of reach for a less plain reason is pointed out too" {
  tab = open_game("/?crown=9")
  for leader in [0, 0, 5] { blink_at(tab, leader) }
  expect status(tab) == "No blinks can make the crown from here. Undo, and try another pair."
}

test "a studio crown gets hints, and one that's asked for during the search comes when it's over" {
  tab = open_link(untitled_trio)
  hurry_through(tab, [0, 2])
  for control in ["Undo", "Hint"] { tab.click(control) }
  expect status(tab) == "Looking for the best pair…" and tab.count(css(".star")) == 0
  wait(100ms)
  expect status(tab).starts_with("Blink for the starred") and tab.count(css(".star")) == 2
}

test "a studio crown gets both warnings, and neither outlasts its position" {
  (address, route, warning) = each<(Text, List<Int>, Text)>(
    (copy_of_first_light, [2], "The Sulphur on the left crest will never"),
    ("/?from=YWWYWWY&flock=OBBOOG&to=WYOBOYW", [0, 0, 5], "No blinks can make the crown"),
  )

  tab = open_link(address)
  hurry_through(tab, route)
  expect status(tab).starts_with(warning) and tab.is_disabled("Hint")
  tab.click("Undo")
  expect tab.count(css(".hopeless, .spoiled")) == 0 and not tab.is_disabled("Hint")
}
