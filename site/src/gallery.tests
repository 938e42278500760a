import json
import test_tabs { css, wait }
import ./album { Album }
import ./helpers {
  after_a_crash, attributes, blink_at, crown, finish_scramble, heading, letters, open_game, places,
  ring, tally, win_with,
}

with test_tabs

test "an empty album offers every commission, and any of them can be played" {
  tab = open_game()
  tab.click("Album")
  expect tab.is_visible("0 portraits, 0 stars") and tab.count(css(".waiting")) == 12
  expect letters(tab, ".tile:nth-child(5) .sketched") == "YYOYOYY"
  tab.click("Play Marigold")
  expect heading(tab) == "No. 5 Marigold" and tally(tab) == ["5 of 7", "0", "3"]
  expect tab.count(css("dialog")) == 0
}

test "the album keeps each crown's best portrait" {
  tab = open_game()
  win_with(tab, [3])
  tab.click("Play again")
  win_with(tab, [0, 3])
  tab.click("Next crown")
  win_with(tab, [0, 3])
  tab.reload()
  tab.click("Album")
  expect tab.is_visible("2 portraits, 5 stars") and tab.count(css(".waiting")) == 10
  tab.click("See The Quarrel, 2 stars")
  expect letters(tab, ".painted") == "BYWGWYW" and places(tab, ".painted") == ring
  expect tab.is_visible("Crowned in 2 blinks. It can be done in 1.")
  tab.click("Play again")
  tab.press("space")
  finish_scramble(tab)
  expect heading(tab) == "No. 2 The Quarrel" and tally(tab)[1] == "1"
}

test "portraits that are earned in two tabs at once both reach the album" {
  (first, second) = (open_game("/?crown=1"), open_game("/?crown=2"))
  win_with(first, [3])
  win_with(second, [3])
  first.press("escape")
  first.click("Album")
  expect first.is_visible("2 portraits, 6 stars")
}

test "a portrait outlasts a crash of the browser" {
  tab = open_game()
  win_with(tab, [3])
  restarted = after_a_crash(tab)
  restarted.click("Album")
  expect restarted.texts(css(".album header p")) == ["1 portrait, 3 stars"]
}

test "an album that an earlier version saved keeps its portraits and its better scores" {
  tab = open_game()
  var earlier = Album {}
  for (number, title, blinks) in [(1, "First Light", 1), (2, "The Quarrel", 9), (3, "Twins", 3)] {
    earlier.add(number, Portrait {
      number,
      title,
      light: :dawn,
      crown: [:white; 7],
      blinks,
      par: 1,
    })
  }

  tab.store(:local, "crown-of-butterflies.album", json.encode(earlier))
  for address in ["/?crown=1", "/?crown=2"] {
    tab.visit(address)
    win_with(tab, [0, 3])
  }

  tab.visit("/")
  expect heading(tab) == "No. 4 Two Violets"
  tab.click("Album")
  expect attributes(tab, ".earned", "aria-label")
    == ["See First Light, 3 stars", "See The Quarrel, 2 stars", "See Twins, 2 stars"]
}

test "going back from the album to the crown that's being made keeps its blinks" {
  tab = open_game()
  win_with(tab, [3])
  tab.click("Next crown")
  blink_at(tab, 0)
  tab.click("Album")
  for control in each<List<Text>>(
    ["Play The Quarrel"],
    ["See First Light, 3 stars", "Next crown"],
  ) {
    tab.click(control)
  }

  expect heading(tab) == "No. 2 The Quarrel"
  expect tally(tab)[1] == "1" and crown(tab) == "YYWWWYW"
}

test "choosing another crown in the middle of a scramble leaves none of it behind" {
  tab = open_game()
  tab.click("Blink")
  tab.click("Album")
  tab.click("A wild crown")
  expect heading(tab).starts_with("No. 13 ") and tab.count(css(".dancer")) == 0
  expect tally(tab)[1] == "0"
}

test "an album that can't be read counts as empty" {
  tab = open_game()
  tab.store(each(:local, :unsent), "crown-of-butterflies.album", `{"portraits": 7}`)
  tab.reload()
  expect heading(tab) == "No. 1 First Light"
}

test "a wild crown's portrait is kept after the commissions, and the next wild crown is a new one" {
  tab = open_game()
  crown = `["white", "white", "julia", "morpho", "julia", "white", "white"]`
  portrait = `{"number": 13, "title": "Misty Halo", "light": "dusk", "crown": `
    + crown
    + `, "blinks": 9, "par": 5}`
  tab.store(:local, "crown-of-butterflies.album", `{"portraits": [[13, ` + portrait + "]]}")
  tab.click("Album")
  expect tab.is_visible("1 portrait, 1 star") and letters(tab, ".painted") == "WWOBOWW"
  expect tab.attribute(css(".tile:nth-child(13)"), "aria-label") == "See Misty Halo, 1 star"
  tab.click("A wild crown")
  expect heading(tab).starts_with("No. 14 ")
}

test "each portrait is shown once, in the order of the crowns' numbers" {
  var album = Album {}
  for number in [40, 12, 13] {
    album.add(number, Portrait {
      number,
      title: "No. {number}",
      light: :noon,
      crown: [:white; 7],
      blinks: 3,
      par: 3,
    })
  }

  tab = open_game()
  tab.store(:local, "crown-of-butterflies.album", json.encode(album))
  tab.click("Album")
  expect attributes(tab, ".earned", "aria-label")
    == ["See No. 12, 3 stars", "See No. 13, 3 stars", "See No. 40, 3 stars"]
}

test "the sketches of a row are in line, though the last commission's title takes two lines" {
  tab = open_game()
  tab.click("Album")
  wait(1s)
  sketches = tab.bounding_boxes(css(".waiting svg"))
  for sketch in sketches[7..] { expect sketch.y == sketches[6].y }
}
