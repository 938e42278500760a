import test_tabs { css, open_blank_tab, wait }
import ./helpers { closest, crown, finish_scramble, heading, open_game, status, tally }

with test_tabs

test "a held flock stays put, and steps round in either direction" {
  tab = open_game()
  wait(1.6s)
  tab.click("Hold")
  wait(10s)
  expect closest(tab) == "WY"
  tab.click("Next pair")
  expect status(tab) == "The flock is holding still, with the Sulphur and Morpho closest."
  for _ in 0..3 { tab.press("left") }
  expect status(tab) == "The flock is holding still, with the White and Sulphur closest."
  tab.click("Hold")
  wait(1.6s)
  expect closest(tab) == "YW" and status(tab).starts_with("Blink, and")
}

test "the README's first crown goes as it says" {
  tab = open_game("/?crown=1")
  for control in ["Hold", "Next pair", "Next pair", "Next pair"] { tab.click(control) }
  expect status(tab) == "The flock is holding still, with the Morpho and Julia closest."
  tab.click("Blink")
  wait(4s)
  expect tab.texts(css("#portrait text")) == ["First Light", "★★★"]
  expect tab.is_visible("Crowned in 1 blink. It can't be done in fewer.")
}

test "twins in the glow are called a pair" {
  tab = open_game("/?crown=3")
  tab.click("Hold")
  expect status(tab) == "The flock is holding still, with the pair of Julias closest."
}

test "a crown can be made from the keyboard, with no wait between a skip and a blink" {
  tab = open_game()
  for key in ["f", "right", "right", "right", "space"] { tab.press(key) }
  wait(4s)
  expect tab.is_focused("Next crown")
  tab.press("enter")
  expect heading(tab) == "No. 2 The Quarrel"
  tab.press("space")
  finish_scramble(tab)
  expect tally(tab)[1] == "1"
}

test "skipping or holding in the middle of a scramble doesn't change the blink" {
  tab = open_game()
  for key in ["space", "right", "right", "f"] { tab.press(key) }
  finish_scramble(tab)
  expect crown(tab) == "YYWYWYW"
}

test "Space still blinks after Undo has been clicked" {
  tab = open_game()
  for _ in 0..2 {
    tab.press("space")
    finish_scramble(tab)
  }

  tab.click("Undo")
  tab.press("space")
  finish_scramble(tab)
  expect tally(tab)[1] == "2"
}

test "the other keys do what the help says" {
  tab = open_game()
  tab.press("h")
  expect tab.count(css(".star")) == 2
  for _ in 0..3 {
    tab.press("space")
    finish_scramble(tab)
  }

  tab.press("z")
  expect tally(tab)[1] == "2"
  tab.press("r")
  expect tally(tab)[1] == "0"
  tab.press("a")
  expect tab.is_visible("A wild crown")
}

test "the flock waits while the help is open, and Space doesn't blink behind it" {
  tab = open_game()
  tab.press("?")
  tab.press("space")
  wait(5s)
  tab.click("Back to the river")
  expect closest(tab) == "YW" and tally(tab)[1] == "0"
}

test "the flock begins held for someone who has asked for less motion" {
  tab = open_blank_tab()
  tab.set_reduced_motion(true)
  tab.visit("/")
  wait(2s)
  expect closest(tab) == "YW" and tab.attribute("Hold", "aria-pressed") == "true"
}

test "the help explains the studio" {
  tab = open_game()
  tab.press("?")
  expect tab.is_visible("The studio") and tab.has_text(css(".help"), "copy its link for a friend")
}

test "the help explains Shuffle" {
  tab = open_game()
  tab.press("?")
  expect tab.has_text(css(".help"), "Shuffle on any portrait")
}
