import json
import test_tabs { BrowserTab, css, wait }
import ./album { Album }
import ./helpers {
  after_a_crash, attributes, blink_at, blue_moon, blue_moon_route, copy_of_first_light, crown,
  finish_scramble, finish_trial, follow_link, heading, hurry_through, letters, open_game, open_link,
  places, ring, status, tally, win_with,
}

with test_tabs

test "an empty album offers every commission, and any of them can be played" {
  tab = open_game()
  tab.click("Album")
  expect tab.is_visible("0 portraits, 0 stars") and tab.count(css(".waiting")) == 12
  expect letters(tab, ".tile:nth-child(5) .sketched") == "YYOYOYY"
  tab.click("Play Marigold")
  expect heading(tab) == "No. 5 Marigold" and tally(tab) == ["5 of 7", "0", "3"]
  expect tab.count(css("dialog")) == 0
}

test "the album keeps each crown's best portrait" {
  tab = open_game()
  win_with(tab, [3])
  tab.click("Play again")
  win_with(tab, [0, 3])
  tab.click("Next crown")
  win_with(tab, [0, 3])
  tab.reload()
  tab.click("Album")
  expect tab.is_visible("2 portraits, 5 stars") and tab.count(css(".waiting")) == 10
  tab.click("See The Quarrel, 2 stars")
  expect letters(tab, ".painted") == "BYWGWYW" and places(tab, ".painted") == ring
  expect tab.is_visible("Crowned in 2 blinks. It can be done in 1.")
  tab.click("Play again")
  tab.press("space")
  finish_scramble(tab)
  expect heading(tab) == "No. 2 The Quarrel" and tally(tab)[1] == "1"
}

test "portraits that are earned in two tabs at once both reach the album" {
  (first, second) = (open_game("/?crown=1"), open_game("/?crown=2"))
  win_with(first, [3])
  win_with(second, [3])
  first.press("escape")
  first.click("Album")
  expect first.is_visible("2 portraits, 6 stars")
}

test "a portrait outlasts a crash of the browser" {
  tab = open_game()
  win_with(tab, [3])
  restarted = after_a_crash(tab)
  restarted.click("Album")
  expect restarted.texts(css(".album header p")) == ["1 portrait, 3 stars"]
}

test "an album that an earlier version saved keeps its portraits and its better scores" {
  tab = open_game()
  var earlier = Album {}
  for (number, title, blinks) in [(1, "First Light", 1), (2, "The Quarrel", 9), (3, "Twins", 3)] {
    earlier.add(Portrait { number, title, light: :dawn, crown: [:white; 7], blinks, par: 1 })
  }

  tab.store(:local, "crown-of-butterflies.album", json.encode(earlier))
  for address in ["/?crown=1", "/?crown=2"] {
    tab.visit(address)
    win_with(tab, [0, 3])
  }

  tab.visit("/")
  expect heading(tab) == "No. 4 Two Violets"
  tab.click("Album")
  expect attributes(tab, ".earned", "aria-label")
    == ["See First Light, 3 stars", "See The Quarrel, 2 stars", "See Twins, 2 stars"]
}

test "going back from the album to the crown that's being made keeps its blinks" {
  tab = open_game()
  win_with(tab, [3])
  tab.click("Next crown")
  blink_at(tab, 0)
  tab.click("Album")
  for control in each<List<Text>>(
    ["Play The Quarrel"],
    ["See First Light, 3 stars", "Next crown"],
  ) {
    tab.click(control)
  }

  expect heading(tab) == "No. 2 The Quarrel"
  expect tally(tab)[1] == "1" and crown(tab) == "YYWWWYW"
}

test "choosing another crown in the middle of a scramble leaves none of it behind" {
  tab = open_game()
  tab.click("Blink")
  tab.click("Album")
  tab.click("A wild crown")
  expect heading(tab).starts_with("No. 13 ") and tab.count(css(".dancer")) == 0
  expect tally(tab)[1] == "0"
}

test "an album that can't be read counts as empty" {
  tab = open_game()
  tab.store(each(:local, :unsent), "crown-of-butterflies.album", `{"portraits": 7}`)
  tab.reload()
  expect heading(tab) == "No. 1 First Light"
}

test "a wild crown's portrait is kept after the commissions, and the next wild crown is a new one" {
  tab = open_game()
  crown = `["white", "white", "julia", "morpho", "julia", "white", "white"]`
  portrait = `{"number": 13, "title": "Misty Halo", "light": "dusk", "crown": `
    + crown
    + `, "blinks": 9, "par": 5}`
  tab.store(:local, "crown-of-butterflies.album", `{"portraits": [[13, ` + portrait + "]]}")
  tab.click("Album")
  expect tab.is_visible("1 portrait, 1 star") and letters(tab, ".painted") == "WWOBOWW"
  expect tab.attribute(css(".tile:nth-child(13)"), "aria-label") == "See Misty Halo, 1 star"
  tab.click("A wild crown")
  expect heading(tab).starts_with("No. 14 ")
}

test "each portrait is shown once, in the order of the crowns' numbers" {
  var album = Album {}
  for number in [40, 12, 13] {
    album.add(Portrait {
      number,
      title: "No. {number}",
      light: :noon,
      crown: [:white; 7],
      blinks: 3,
      par: 3,
    })
  }

  tab = open_game()
  tab.store(:local, "crown-of-butterflies.album", json.encode(album))
  tab.click("Album")
  expect attributes(tab, ".earned", "aria-label")
    == ["See No. 12, 3 stars", "See No. 13, 3 stars", "See No. 40, 3 stars"]
}

test "the sketches of a row are in line, though the last commission's title takes two lines" {
  tab = open_game()
  tab.click("Album")
  wait(1s)
  sketches = tab.bounding_boxes(css(".waiting svg"))
  for sketch in sketches[7..] { expect sketch.y == sketches[6].y }
}

fn studio_tiles(tab: BrowserTab) -> List<Text> {
  List.filled_by(
    tab.count(css(".studio-crowns .tile")),
    at => tab.name_of(css(".studio-crowns .tile:nth-child({at + 1})")),
  )
}

test "a studio crown has one portrait, whatever it's called, and can be played again from it" {
  set_time_limit(120s)
  tab = open_link(blue_moon + "&title=Blue%20Moon")
  hurry_through(tab, blue_moon_route)
  follow_link(tab, blue_moon + "&title=Other")
  hurry_through(tab, blue_moon_route)
  tab.click("Play again")
  hurry_through(tab, [2])
  tab.visit("/")
  tab.click("Album")
  expect tab.is_visible("1 portrait, 3 stars") and studio_tiles(tab) == ["See Blue Moon, 3 stars"]
  for control in ["See Blue Moon, 3 stars", "Play again"] { tab.click(control) }
  finish_trial(tab)
  expect heading(tab) == "Blue Moon" and tally(tab)[1..] == ["1", "7"]
}

test "a half-made studio crown is in the album until its blinks are taken back" {
  tab = open_link("/?from=WWWWWWW&flock=BOG&to=BWWGWWO")
  hurry_through(tab, [2])
  tab.click("Hint")
  expect crown(tab) == "BWWGWWW" and status(tab).ends_with("The crown is 2 blinks away.")
  follow_link(tab, "/?from=WWWWWWW&flock=BOG&to=WWWGWWW")
  expect tally(tab)[1..] == ["0", "2"]
  tab.click("Album")
  expect tab.texts(css(".studio-crowns .tile")) == ["Studio Crown Half made, 1 blink"]
  expect letters(tab, ".studio-crowns .sketched") == "BWWGWWO"
  expect tab.is_visible("0 portraits, 0 stars")
  tab.click("Play Studio Crown, half made")
  finish_trial(tab)
  expect crown(tab) == "BWWGWWW" and tally(tab)[1..] == ["1", "3"]
  expect tab.address() == "/?from=WWWWWWW&flock=BOG&to=BWWGWWO"
  for control in ["Undo", "Album"] { tab.click(control) }
  expect crown(tab) == "WWWWWWW" and studio_tiles(tab).is_empty()
}

test "studio portraits from two tabs at once add to an earlier version's album" {
  first = open_link(copy_of_first_light + "&title=One")
  second = open_link("/?from=WWWWWWW&flock=BOG&to=BWWWWWO&title=Two")
  first.store(
    :unsent,
    "crown-of-butterflies.album",
    `{"portraits":[[1,{"number":1,"title":"First Light","light":"dawn","crown":`
      + `["morpho","sulphur","white","sulphur","white","sulphur","julia"],"blinks":2,"par":1}]]}`,
  )
  helpers.skip_to(first, 3)
  for tab in [first, second] { tab.click("Blink") }
  wait(5s)
  first.press("escape")
  first.click("Album")
  expect first.is_visible("3 portraits, 8 stars") and first.is_visible("See First Light, 2 stars")
  expect studio_tiles(first).sorted() == ["See One, 3 stars", "See Two, 3 stars"]
}

test "a long title fits its portrait, which can be saved" {
  tab = open_link(copy_of_first_light + "&title=%3C%01" + each("W", "n", "%E8%9D%B6").repeat(22))
  hurry_through(tab, [3])
  wait(2s)
  (title, picture) =
    (tab.bounding_boxes(css("#portrait text"))[0], tab.bounding_box(css("#portrait")))
  expect title.width < picture.width * 0.93
  tab.click("Save picture")
  [file] = tab.downloads() else panic("there should be one download")
  expect file.name == "crown-BYWYWYO.svg" and file.text().contains(">&lt; ")
}
