import test_tabs { BrowserTab, css, wait }
import ./helpers {
  after_a_crash, blink_at, blue_moon, blue_moon_route, copy_of_first_light, crown, finish_scramble,
  finish_trial, follow_link, heading, hurry_through, letters, open_album, open_game, open_link,
  places, read_album, ring, status, tally, untitled_trio, win_with,
}
import ./old_texts { old_album, old_album_key, old_portrait }

with test_tabs

test "an empty album offers every commission, and any of them can be played" {
  tab = open_game()
  expect open_album(tab).totals == "0 portraits, 0 stars" and tab.count(css(".waiting")) == 12
  expect letters(tab, ".tile:nth-child(5) .sketched") == "YYOYOYY"
  tab.click("Play Marigold")
  expect heading(tab) == "No. 5 Marigold" and tally(tab) == ["5 of 7", "0", "3"]
  expect tab.count(css("dialog")) == 0
}

test "the album keeps each crown's best portrait" {
  tab = open_game()
  win_with(tab, [3])
  tab.click("Play again")
  win_with(tab, [0, 3])
  tab.click("Next crown")
  win_with(tab, [0, 3])
  tab.reload()
  expect open_album(tab).totals == "2 portraits, 5 stars" and tab.count(css(".waiting")) == 10
  tab.click("See The Quarrel, 2 stars")
  expect letters(tab, ".painted") == "BYWGWYW" and places(tab, ".painted") == ring
  expect tab.is_visible("Crowned in 2 blinks. It can be done in 1.")
  tab.click("Play again")
  tab.press("space")
  finish_scramble(tab)
  expect heading(tab) == "No. 2 The Quarrel" and tally(tab)[1] == "1"
}

test "portraits that are earned in two tabs at once both reach the album" {
  (first, second) = (open_game("/?crown=1"), open_game("/?crown=2"))
  win_with(first, [3])
  win_with(second, [3])
  first.press("escape")
  expect open_album(first).totals == "2 portraits, 6 stars"
}

test "a portrait outlasts a crash of the browser" {
  tab = open_game()
  win_with(tab, [3])
  restarted = after_a_crash(tab)
  expect open_album(restarted).totals == "1 portrait, 3 stars"
}

test "an album that an earlier version saved keeps its portraits and its better scores" {
  tab = open_game()
  earlier = [
    old_portrait(1, "First Light", 1, 1), old_portrait(2, "The Quarrel", 9, 1),
    old_portrait(3, "Twins", 3, 1),
  ]
  tab.store(:local, old_album_key, old_album(earlier))
  for address in ["/?crown=1", "/?crown=2"] {
    tab.visit(address)
    win_with(tab, [0, 3])
  }

  tab.visit("/")
  expect heading(tab) == "No. 4 Two Violets"
  expect open_album(tab).numbered
    == ["See First Light, 3 stars", "See The Quarrel, 2 stars", "See Twins, 2 stars"]
}

test "going back from the album to the crown that's being made keeps its blinks" {
  tab = open_game()
  win_with(tab, [3])
  tab.click("Next crown")
  blink_at(tab, 0)
  tab.click("Album")
  for control in each<List<Text>>(
    ["Play The Quarrel"],
    ["See First Light, 3 stars", "Next crown"],
  ) {
    tab.click(control)
  }

  expect heading(tab) == "No. 2 The Quarrel"
  expect tally(tab)[1] == "1" and crown(tab) == "YYWWWYW"
}

test "choosing another crown in the middle of a scramble leaves none of it behind" {
  tab = open_game()
  tab.click("Blink")
  tab.click("Album")
  tab.click("A wild crown")
  expect heading(tab).starts_with("No. 13 ") and tab.count(css(".dancer")) == 0
  expect tally(tab)[1] == "0"
}

test "an album that can't be read counts as empty" {
  tab = open_game()
  tab.store(each(:local, :unsent), old_album_key, `{"portraits": 7}`)
  tab.reload()
  expect heading(tab) == "No. 1 First Light"
}

test "a wild crown's portrait is kept after the commissions, and the next wild crown is a new one" {
  tab = open_game()
  earlier = [old_portrait(13, "Misty Halo", 9, 5, crown: "WWOBOWW")]
  tab.store(:local, old_album_key, old_album(earlier))
  expect open_album(tab).totals == "1 portrait, 1 star" and letters(tab, ".painted") == "WWOBOWW"
  expect tab.attribute(css(".tile:nth-child(13)"), "aria-label") == "See Misty Halo, 1 star"
  tab.click("A wild crown")
  expect heading(tab).starts_with("No. 14 ")
}

test "each portrait is shown once, in the order of the crowns' numbers" {
  tab = open_game()
  earlier = [40, 12, 13].map(number => old_portrait(number, "No. {number}", 3, 3))
  tab.store(:local, old_album_key, old_album(earlier))
  expect open_album(tab).numbered
    == ["See No. 12, 3 stars", "See No. 13, 3 stars", "See No. 40, 3 stars"]
}

test "the sketches of a row are in line, though the last commission's title takes two lines" {
  tab = open_game()
  tab.click("Album")
  wait(1s)
  sketches = tab.bounding_boxes(css(".waiting svg"))
  for sketch in sketches[7..] { expect sketch.y == sketches[6].y }
}

test "a studio crown has one portrait, whatever it's called, and can be played again from it" {
  set_time_limit(120s)
  tab = open_link(blue_moon + "&title=Blue%20Moon")
  hurry_through(tab, blue_moon_route)
  follow_link(tab, blue_moon + "&title=Other")
  hurry_through(tab, blue_moon_route)
  tab.click("Play again")
  hurry_through(tab, [2])
  tab.visit("/")
  expect open_album(tab).totals == "1 portrait, 3 stars"
    and read_album(tab).studio == ["See Blue Moon, 3 stars"]
  for control in ["See Blue Moon, 3 stars", "Play again"] { tab.click(control) }
  finish_trial(tab)
  expect heading(tab) == "Blue Moon" and tally(tab)[1..] == ["1", "7"]
}

test "a half-made studio crown is in the album until its blinks are taken back" {
  tab = open_link(untitled_trio)
  hurry_through(tab, [2])
  tab.click("Hint")
  expect crown(tab) == "BWWGWWW" and status(tab).ends_with("The crown is 2 blinks away.")
  follow_link(tab, "/?from=WWWWWWW&flock=BOG&to=WWWGWWW")
  expect tally(tab)[1..] == ["0", "2"]
  tab.click("Album")
  expect tab.texts(css(".studio-crowns .tile")) == ["Studio Crown Half made, 1 blink"]
  expect letters(tab, ".studio-crowns .sketched") == "BWWGWWO"
  expect read_album(tab).totals == "0 portraits, 0 stars"
  tab.click("Play Studio Crown, half made")
  finish_trial(tab)
  expect crown(tab) == "BWWGWWW" and tally(tab)[1..] == ["1", "3"]
  expect tab.address() == untitled_trio
  for control in ["Undo", "Album"] { tab.click(control) }
  expect crown(tab) == "WWWWWWW" and read_album(tab).studio.is_empty()
}

test "studio portraits from two tabs at once add to an earlier version's album" {
  first = open_link(copy_of_first_light + "&title=One")
  second = open_link("/?from=WWWWWWW&flock=BOG&to=BWWWWWO&title=Two")
  first.store(:unsent, old_album_key, old_album([old_portrait(1, "First Light", 2, 1)]))
  helpers.skip_to(first, 3)
  for tab in [first, second] { tab.click("Blink") }
  wait(5s)
  first.press("escape")
  expect open_album(first).totals == "3 portraits, 8 stars"
    and first.is_visible("See First Light, 2 stars")
  expect read_album(first).studio.sorted() == ["See One, 3 stars", "See Two, 3 stars"]
}

test "a long title fits its portrait, which can be saved" {
  tab = open_link(copy_of_first_light + "&title=%3C%01" + each("W", "n", "%E8%9D%B6").repeat(22))
  hurry_through(tab, [3])
  wait(2s)
  (title, picture) =
    (tab.bounding_boxes(css("#portrait text"))[0], tab.bounding_box(css("#portrait")))
  expect title.width < picture.width * 0.93
  tab.click("Save picture")
  [file] = tab.downloads() else panic("there should be one download")
  expect file.name == "crown-BYWYWYO.svg" and file.text().contains(">&lt; ")
}
