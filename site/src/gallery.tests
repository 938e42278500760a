import test_tabs { css, wait }
import ./helpers {
  blink_at, blue_moon, blue_moon_route, copy_of_first_light, crown, finish_scramble, finish_trial,
  follow_link, heading, hurry_through, letters, open_album, open_game, open_link, places,
  read_album, ring, status, tally, trio_route, untitled_trio, win_with,
}
import ./old_texts { old_album, old_album_key, old_portrait }

with test_tabs

test "an empty album offers every commission, and any of them can be played" {
  tab = open_game()
  expect open_album(tab).totals == "0 portraits, 0 stars" and tab.count(css(".waiting")) == 12
  expect letters(tab, ".tile:nth-child(5) .sketched") == "YYOYOYY"
  tab.click("Play Marigold")
  expect heading(tab) == "No. 5 Marigold" and tally(tab) == ["5 of 7", "0", "3"]
  expect tab.count(css("dialog")) == 0
}

test "the album keeps each crown's best portrait" {
  tab = open_game()
  win_with(tab, [3])
  tab.click("Play again")
  win_with(tab, [0, 3])
  tab.click("Next crown")
  win_with(tab, [0, 3])
  tab.reload()
  expect open_album(tab).totals == "2 portraits, 5 stars" and tab.count(css(".waiting")) == 10
  tab.click("See The Quarrel, 2 stars")
  expect letters(tab, ".painted") == "BYWGWYW" and places(tab, ".painted") == ring
  expect tab.is_visible("Crowned in 2 blinks. It can be done in 1.")
  tab.click("Play again")
  tab.press("space")
  finish_scramble(tab)
  expect heading(tab) == "No. 2 The Quarrel" and tally(tab)[1] == "1"
}

test "a better score replaces a portrait, and its stars are counted once" {
  set_time_limit(120s)
  tab = open_game()
  hurry_through(tab, [0, 0, 0, 3])
  expect tab.texts(css("#portrait text"))[1] == "★☆☆"
  expect tab.is_visible("Crowned in 4 blinks. It can be done in 1.")
  tab.click("Play again")
  hurry_through(tab, [0, 0, 3])
  expect tab.texts(css("#portrait text"))[1] == "★★☆"
  tab.reload()
  expect open_album(tab).totals == "1 portrait, 2 stars"
}

test "going back from the album to the crown that's being made keeps its blinks" {
  tab = open_game()
  win_with(tab, [3])
  tab.click("Next crown")
  blink_at(tab, 0)
  tab.click("Album")
  for control in each<List<Text>>(
    ["Play The Quarrel"],
    ["See First Light, 3 stars", "Next crown"],
  ) {
    tab.click(control)
  }

  expect heading(tab) == "No. 2 The Quarrel"
  expect tally(tab)[1] == "1" and crown(tab) == "YYWWWYW"
}

test "choosing another crown in the middle of a scramble leaves none of it behind" {
  tab = open_game()
  tab.click("Blink")
  tab.click("Album")
  tab.click("A wild crown")
  expect heading(tab).starts_with("No. 13 ") and tab.count(css(".dancer")) == 0
  expect tally(tab)[1] == "0"
}

test "a wild crown's portrait is kept after the commissions, and the next wild crown is a new one" {
  tab = open_game()
  earlier = [old_portrait(13, "Misty Halo", 9, 5, crown: "WWOBOWW")]
  tab.store(:local, old_album_key, old_album(earlier))
  expect open_album(tab).totals == "1 portrait, 1 star" and letters(tab, ".painted") == "WWOBOWW"
  expect tab.attribute(css(".tile:nth-child(13)"), "aria-label") == "See Misty Halo, 1 star"
  tab.click("A wild crown")
  expect heading(tab).starts_with("No. 14 ")
}

test "each portrait is shown once, in the order of the crowns' numbers" {
  tab = open_game()
  earlier = [40, 12, 13].map(number => old_portrait(number, "No. {number}", 3, 3))
  tab.store(:local, old_album_key, old_album(earlier))
  expect open_album(tab).numbered
    == ["See No. 12, 3 stars", "See No. 13, 3 stars", "See No. 40, 3 stars"]
}

test "the sketches of a row are in line, though the last commission's title takes two lines" {
  tab = open_game()
  tab.click("Album")
  wait(1s)
  sketches = tab.bounding_boxes(css(".waiting svg"))
  for sketch in sketches[7..] { expect sketch.y == sketches[6].y }
}

test "a studio crown has one portrait, whatever it's called, and can be played again from it" {
  set_time_limit(120s)
  tab = open_link(blue_moon + "&title=Blue%20Moon")
  hurry_through(tab, blue_moon_route)
  follow_link(tab, blue_moon + "&title=Other")
  hurry_through(tab, blue_moon_route)
  tab.click("Play again")
  hurry_through(tab, [2])
  tab.visit("/")
  expect open_album(tab).totals == "1 portrait, 3 stars"
    and read_album(tab).studio == ["See Blue Moon, 3 stars"]
  for control in ["See Blue Moon, 3 stars", "Play again"] { tab.click(control) }
  finish_trial(tab)
  expect heading(tab) == "Blue Moon" and tally(tab)[1..] == ["1", "7"]
}

test "the album has the title that first earned the best score, and a win shows its own" {
  set_time_limit(120s)
  tab = open_link(untitled_trio + "&title=First")
  hurry_through(tab, [2, 0, 1, 2])
  tab.press("escape")
  expect open_album(tab).studio == ["See First, 2 stars"]
  for title in ["Second", "Third"] {
    follow_link(tab, untitled_trio + "&title={title}")
    hurry_through(tab, trio_route)
  }

  expect tab.texts(css("#portrait text"))[0] == "Third"
  follow_link(tab, tab.address())
  shown = open_album(tab)
  expect shown.studio == ["See Second, 3 stars"] and shown.totals == "1 portrait, 3 stars"
}

test "a half-made studio crown has the title under which it was last blinked" {
  tab = open_link(untitled_trio + "&title=One")
  hurry_through(tab, [2])
  follow_link(tab, untitled_trio + "&title=Two")
  expect heading(tab) == "Two" and tally(tab)[1] == "1"
  expect open_album(tab).studio == ["Play One, half made"]
  tab.press("escape")
  hurry_through(tab, [2])
  follow_link(tab, tab.address())
  expect open_album(tab).studio == ["Play Two, half made"] and tab.is_visible("Half made, 2 blinks")
}

test "a half-made studio crown is in the album until its blinks are taken back" {
  tab = open_link(untitled_trio)
  hurry_through(tab, [2])
  tab.click("Hint")
  expect crown(tab) == "BWWGWWW" and status(tab).ends_with("The crown is 2 blinks away.")
  follow_link(tab, "/?from=WWWWWWW&flock=BOG&to=WWWGWWW")
  expect tally(tab)[1..] == ["0", "2"]
  tab.click("Album")
  expect tab.texts(css(".studio-crowns .tile")) == ["Studio Crown Half made, 1 blink"]
  expect letters(tab, ".studio-crowns .sketched") == "BWWGWWO"
  expect read_album(tab).totals == "0 portraits, 0 stars"
  tab.click("Play Studio Crown, half made")
  finish_trial(tab)
  expect crown(tab) == "BWWGWWW" and tally(tab)[1..] == ["1", "3"]
  expect tab.address() == untitled_trio
  for control in ["Undo", "Album"] { tab.click(control) }
  expect crown(tab) == "WWWWWWW" and read_album(tab).studio.is_empty()
}

test "the album has studio crowns in the order that they were first won or begun" {
  set_time_limit(120s)
  tab = open_game()

  // Each is won by [3] for three stars, or by [0, 3] for two, and [0] leaves it half made.
  attempts: List<(Text, List<Int>)> = [
    ("YWYBOW", [0, 3]), ("WWYBOW", [3]), ("YWYBOW", [3]),
    ("YYYBOW", [0]), ("WWWBOW", [0]), ("YYYBOW", [0]),
  ]

  for (flock, route) in attempts {
    follow_link(tab, "/?from=WYWYWYW&flock={flock}&to=BYWYWYO&title={flock}")
    hurry_through(tab, route)
  }

  tab.visit("/")
  expect open_album(tab).studio == [
    "See YWYBOW, 3 stars",
    "See WWYBOW, 3 stars",
    "Play YYYBOW, half made",
    "Play WWWBOW, half made",
  ]
}

test "a long title fits its portrait, which can be saved" {
  tab = open_link(copy_of_first_light + "&title=%3C%01" + each("W", "n", "%E8%9D%B6").repeat(22))
  hurry_through(tab, [3])
  wait(2s)
  (title, picture) =
    (tab.bounding_boxes(css("#portrait text"))[0], tab.bounding_box(css("#portrait")))
  expect title.width < picture.width * 0.93
  tab.click("Save picture")
  [file] = tab.downloads() else panic("there should be one download")
  expect file.name == "crown-BYWYWYO.svg" and file.text().contains(">&lt; ")
}
