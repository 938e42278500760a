import test_tabs
import ./helpers {
  copy_of_first_light, crown, follow_link, heading, hurry_through, open_album, open_game,
  shuffled_trio, tally, win_with,
}
import ./old_texts {
  old_album, old_album_key, old_blinks, old_blinks_key, old_portrait, old_studio, old_studio_key,
  open_earlier_version,
}

with test_tabs

test "the portraits and half-made crowns that an earlier version saved still open" {
  tab = open_earlier_version("/")
  expect heading(tab) == "No. 2 The Quarrel" and open_album(tab).totals == "2 portraits, 6 stars"
  expect tab.is_visible("See Trio, 3 stars") and tab.is_visible("Play Trio, half made")
  tab.click("Play Twins")
  expect tally(tab)[..2] == ["6 of 7", "1"]
}

test "an album that an earlier version saved keeps its portraits and its better scores" {
  tab = open_game()
  earlier = [
    old_portrait(1, "First Light", 1, 1), old_portrait(2, "The Quarrel", 9, 1),
    old_portrait(3, "Twins", 3, 1),
  ]
  tab.store(:local, old_album_key, old_album(earlier))
  for address in ["/?crown=1", "/?crown=2"] {
    tab.visit(address)
    win_with(tab, [0, 3])
  }

  tab.visit("/")
  expect heading(tab) == "No. 4 Two Violets"
  expect open_album(tab).numbered
    == ["See First Light, 3 stars", "See The Quarrel, 2 stars", "See Twins, 2 stars"]
}

test "an album that can't be read counts as empty" {
  tab = open_game()
  tab.store(each(:local, :unsent), old_album_key, `{"portraits": 7}`)
  tab.reload()
  expect heading(tab) == "No. 1 First Light"
}

test "blinks that an earlier version saved can be added to, taken back or finished, for good" {
  (address, rest) = each<(Text, List<Int>)>(("/?crown=3", [3]), (shuffled_trio, [0, 2]))
  (key, route, blinks) =
    each<(Text, List<Int>, Text)>(("f", [1], "2"), ("z", [], "0"), ("f", rest, "0"))
  tab = open_earlier_version(address)
  tab.press(key)
  hurry_through(tab, route)
  follow_link(tab, address)
  expect tally(tab)[1] == blinks
}

test "blinks that are taken back are saved with the old ones that they replace" {
  tab = open_earlier_version("/?crown=3")
  tab.click("Undo")
  text = tab.stored(:unsent, "crown-of-butterflies.keepsake/3/blinks") else panic("it isn't saved")
  expect text.contains(`"deed":{"blinked":[{"title":"Twins","route":[]},[3]]}`)
}

test "blinks still arrive from a tab that has an earlier version" {
  tab = open_earlier_version("/?crown=3")
  tab.click("Undo")
  tab.store(:unsent, old_blinks_key, old_blinks(3, [3, 0]))
  expect tally(tab)[1] == "2"
  tab.click("Undo")
  tab.reload()
  expect tally(tab)[..2] == ["6 of 7", "1"]
}

test "a studio crown has its own blinks, and leaves what earlier versions read alone" {
  tab = open_game("/?crown=1")
  saved = old_blinks(1, [0])
  tab.store(:unsent, old_blinks_key, saved)
  follow_link(tab, copy_of_first_light)
  expect tally(tab)[1] == "0"
  hurry_through(tab, [4])
  follow_link(tab, copy_of_first_light + "&title=Renamed")
  expect tally(tab)[1] == "1" and crown(tab) == "WYWYWYO"
  tab.click("Undo")
  hurry_through(tab, [3])
  expect tab.stored(:unsent, old_blinks_key) == saved
  expect tab.stored(:unsent, old_album_key) is none
  tab.click("Next crown")
  expect tally(tab)[1] == "1" and crown(tab) == "YYWYWYW"
}

test "a half-made studio crown that's taken back gives its place to the last, and a numbered one to none" {
  set_time_limit(120s)
  tab = open_game()
  tab.store(:unsent, old_blinks_key, old_blinks(3, [3]))
  tab.store(:unsent, old_studio_key, old_studio([("BGO", "A"), ("OBG", "B"), ("GOB", "C")]))
  tab.visit("/?crown=4")
  hurry_through(tab, [0])
  follow_link(tab, shuffled_trio)
  tab.click("Undo")
  tab.visit("/?crown=3")
  tab.click("Undo")
  expect open_album(tab).studio == ["See Trio, 3 stars", "Play C, half made", "Play B, half made"]
}
