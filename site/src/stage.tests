import test_tabs { BrowserTab, css, wait }
import ./helpers { closest, open_game }

with test_tabs

// The transform of the nth group of a class, counting from 1.
fn placement(tab: BrowserTab, class: Str, nth: Int) -> Text {
  tab.attribute(css(".actors > :nth-child({nth} of .{class})"), "transform") else ""
}

fn left_lid(tab: BrowserTab) -> Text? {
  tab.attribute(css(".actors .eye:nth-child(1 of .eye) .lid"), "d")
}

test "the crown is drawn clockwise from the left eye, and the closest pair under the nose" {
  tab = open_game()
  tab.click("Hold")
  wait(1s)
  expect placement(tab, "perched", 1).starts_with("translate(-156.0 46.0)")
  expect placement(tab, "perched", 4).starts_with("translate(0.0 -174.0)")
  expect placement(tab, "perched", 6).starts_with("translate(166.0 -66.0)")

  // Of six fliers, the closest two are 30 degrees to either side of the bottom.
  expect placement(tab, "closest", 1).starts_with("translate(-176.0 233.8)")
  expect placement(tab, "closest", 2).starts_with("translate(176.0 233.8)")
}

test "in a scramble the turtle shuts its eyes, and a drinker and a flier change places" {
  tab = open_game()
  tab.click("Hold")
  open_lid = left_lid(tab)
  tab.click("Blink")
  wait(250ms)
  expect left_lid(tab) != open_lid

  // By now the first flier has landed, and the second hasn't.
  wait(750ms)
  expect left_lid(tab) == open_lid
  expect placement(tab, "dancer", 1).starts_with("translate(-176.0 233.8)")
  expect placement(tab, "dancer", 8).starts_with("translate(-156.0 46.0)")
  expect tab.count(css(".splash")) == 1
}

test "a crown with a smaller flock gets an orbit of its own" {
  tab = open_game("/?crown=4")
  tab.press("left")
  tab.click("Album")
  tab.click("Play Marigold")
  expect closest(tab) == "OO"
  for _ in 0..7 { tab.press("right") }
  expect closest(tab) == "BO"
}
