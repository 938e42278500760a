import test_tabs { css, wait }
import ./helpers {
  after_a_crash, blue_moon, blue_moon_route, closest, copy_of_first_light, crown, finish_trial,
  flock, follow_link, heading, hurry_through, open_album, open_game, open_link, sketch, tally,
}

with test_tabs

test "a link opens its studio crown, whose portrait counts in the album" {
  tab = open_link(blue_moon + "&title=Blue%20Moon")
  expect heading(tab) == "Blue Moon" and tally(tab) == ["0 of 7", "0", "7"]
  expect crown(tab) == "WYWYWYW" and flock(tab) == "BWGBGB" and closest(tab) == "BW"
  expect sketch(tab, "wanted").1 == "YGBBYGY"
  hurry_through(tab, blue_moon_route)
  expect tab.texts(css("#portrait text")) == ["Blue Moon", "★★★"]
  tab.click("Play again")
  expect heading(tab) == "Blue Moon" and tab.address() == blue_moon + "&title=Blue%20Moon"
  restarted = after_a_crash(tab)
  finish_trial(restarted)
  expect open_album(restarted).totals == "1 portrait, 3 stars"
}

test "no crown is shown or played while a link is being tested" {
  tab = open_game(blue_moon)
  expect tab.is_visible("Testing this crown by blinks…") and tab.count(css(".request")) == 0
  for key in ["space", "r", "a", "escape"] { tab.press(key) }
  wait(5s)
  expect heading(tab) == "Studio Crown" and tally(tab)[1] == "0"
  expect tab.stored_keys(:unsent).is_empty()
}

test "a copy of crown 1 isn't crown 1, even with its number in the link" {
  tab = open_link(copy_of_first_light + each("", "&crown=1", "&crown=5"))
  expect heading(tab) == "Studio Crown"
  hurry_through(tab, [3])
  tab.click("Next crown")
  expect heading(tab) == "No. 1 First Light" and tab.address() == "/?crown=1"
  expect open_album(tab).totals == "1 portrait, 3 stars" and tab.is_visible("Play First Light")
}

test "a bad link says what's wrong, and opens as the bare address does" {
  riverbank = "/?from=WYWYWYW&flock=BWGBGB"
  (address, complaint) = each<(Text, Text)>(
    (riverbank + "&to=BGYBYGB", "can't be made"),
    (riverbank + "&to=WYWYWYW&crown=5", "the starting crown"),
    (riverbank + "&to=YGBBYG", "malformed"),
    (riverbank + "&to=YGBXYGY", "malformed"),
    (riverbank, "malformed"),
    ("/?from=WYWYWYW&flock=BW&to=YGBBYGY", "malformed"),
    ("/?from=WYWYWYW&flock=BWGBGBOO&to=YGBBYGY", "malformed"),
    ("/?crown=5&flock=BOG", "malformed"),
    ("/?crown=5&to", "malformed"),
    ("/?from=%FF%", "malformed"),
  )

  tab = open_link(address)
  wait(10s)
  expect tab.count(css(".toast")) == 1 and tab.has_text(css(".toast"), complaint)
  expect heading(tab) == "No. 1 First Light"
  hurry_through(tab, [3])
  follow_link(tab, address)
  expect heading(tab) == "No. 2 The Quarrel"
}

test "a title by itself doesn't make a studio link" {
  tab = open_link("/?crown=5&title=Mine")
  expect heading(tab) == "No. 5 Marigold" and tab.count(css(".toast")) == 0
}

test "a link's title is plain text, and is still the same after a reload" {
  (written, shown) = each(
    ("%3Cb%3EA%26B%3C/b%3E%20%231%2B100%25", "<b>A&B</b> #1+100%"),
    ("%20%20abcdefghijklmnopqrstuvwxyz", "abcdefghijklmnopqrstuvwx"),
    ("%20", "Studio Crown"),
  )

  tab = open_link(blue_moon + "&title=" + written)
  expect heading(tab) == shown
  follow_link(tab, tab.address())
  expect heading(tab) == shown
}
