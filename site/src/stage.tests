import test_tabs { BrowserTab, css, wait }
import ./helpers {
  attributes, blink_at, blue_moon, closest, open_game, open_link, places, ring, tally, trio,
}

with test_tabs

// The transform of the nth group of a class, counting from 1.
fn placement(tab: BrowserTab, class: Str, nth: Int) -> Text {
  tab.attribute(css(".actors > :nth-child({nth} of .{class})"), "transform") else ""
}

fn left_lid(tab: BrowserTab) -> Text? {
  tab.attribute(css(".actors .eye:nth-child(1 of .eye) .lid"), "d")
}

test "the crown is drawn clockwise from the left eye, and the closest pair under the nose" {
  tab = open_game()
  tab.click("Hold")
  wait(1s)
  expect placement(tab, "perched", 1).starts_with("translate(-156.0 46.0)")
  expect placement(tab, "perched", 4).starts_with("translate(0.0 -174.0)")
  expect placement(tab, "perched", 6).starts_with("translate(166.0 -66.0)")

  // Of six fliers, the closest two are 30 degrees to either side of the bottom.
  expect placement(tab, "closest", 1).starts_with("translate(-176.0 233.8)")
  expect placement(tab, "closest", 2).starts_with("translate(176.0 233.8)")
}

test "in a scramble the turtle shuts its eyes, and a drinker and a flier change places" {
  tab = open_game()
  tab.click("Hold")
  open_lid = left_lid(tab)
  tab.click("Blink")
  wait(250ms)
  expect left_lid(tab) != open_lid

  // By now the first flier has landed, and the second hasn't.
  wait(750ms)
  expect left_lid(tab) == open_lid
  expect placement(tab, "dancer", 1).starts_with("translate(-176.0 233.8)")
  expect placement(tab, "dancer", 8).starts_with("translate(-156.0 46.0)")
  expect tab.count(css(".splash")) == 1
}

test "a crown with a smaller flock gets an orbit of its own" {
  tab = open_game("/?crown=4")
  tab.press("left")
  tab.click("Album")
  tab.click("Play Marigold")
  expect closest(tab) == "OO"
  for _ in 0..7 { tab.press("right") }
  expect closest(tab) == "BO"
}

test "the turtle, its tags and both sketches put each perch in the same place" {
  tab = open_game()
  for groups in [".perched", ".wish", ".wanted .sketched", ".forecast .sketched"] {
    expect places(tab, groups) == ring
  }
}

test "the spoiled perch is the one that's marked, and the picture's label follows the crown" {
  tab = open_game()
  blink_at(tab, 2)
  expect places(tab, ".spoiled") == [ring[Int(Perch.left_crest)]]
  expect tab.attribute(css(".actors"), "aria-label")
    == "A turtle crowned in blue, yellow, yellow, yellow, white, yellow, white"
}

test "after a skip, the new pair comes round under the nose" {
  tab = open_game()
  for key in ["f", "right", "right"] { tab.press(key) }
  wait(1s)
  expect closest(tab) == "YB" and places(tab, ".closest") == ["-176 233.8", "176 233.8"]
}

test "the glow reaches one place to either side of the nose" {
  ends = attributes(open_game(), ".glow-end", "cx").map(x => x.to_float()?.round())
  expect ends == [some(305.0), some(-305.0)]
}

test "a hint's stars stay in the picture all the way round" {
  set_time_limit(120s)
  tab = open_game("/?crown=12")
  (width, height) = each((1280, 800), (320, 568))
  tab.resize(width, height)
  tab.click("Hint")
  stage = tab.bounding_box(css(".stage"))
  for _ in 0..28 {
    wait(400ms)
    for star in tab.bounding_boxes(css(".star")) {
      expect stage.y <= star.y and star.y + star.height <= stage.y + stage.height
      expect stage.x <= star.x and star.x + star.width <= stage.x + stage.width
    }
  }
}

test "each tag has its color's letter, which the field guide gives too" {
  tab = open_game("/?crown=1000")
  expect tab.texts(css(".wish text")).join("") == "BPYGYPO"
  expect tab.texts(css(".guide .letter")).join("") == "BOGPYW"
}

test "the glow follows the orbit under the nose, however small the flock" {
  tab = open_link("/?from=WWWWWWW&to=BWWWWWO&flock=" + each("BOG", "BOGG", "BOGGG"))
  (glow, orbit) = (tab.bounding_box(css(".glow")), tab.bounding_box(css(".orbit")))
  expect (glow.y + glow.height - orbit.y - orbit.height).abs() < 3.0
}

test "the higher a studio crown's par, the later in the day it's set" {
  (address, par, sky) = each<(Text, Text, Text)>(
    ("/?from=WWWWWWW&flock=BOG&to=BWWWWWO", "1", "#f2bfae"),
    (trio, "3", "#93d0e6"),
    (blue_moon, "7", "#22345c"),
  )

  tab = open_link(address)
  expect tally(tab)[2] == par and tab.attribute(css(".scenery rect[y='-1200']"), "fill") == sky
}
