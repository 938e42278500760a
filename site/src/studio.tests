import test_tabs { BrowserTab, css, open_blank_tab, role, wait }
import ./helpers {
  closest, crown, flock, heading, hurry_through, letters, open_game, sketch, tally,
}
import ./riverbank { Riverbank, spelling }
import ./species { Species }

with test_tabs

fn open_studio(address: Str) -> BrowserTab {
  tab = open_game(address)
  tab.click("Studio")
  wait(100ms)
  tab
}

fn choose(tab: BrowserTab, picker: Str, option: Str) {
  tab.click(picker)
  tab.click(role(:option, option))
}

// The letters of the butterflies that these pickers show.
fn picked(tab: BrowserTab, pickers: Str) -> Text {
  spelling(
    tab.texts(css("{pickers} .picker")).map(
      title => Species.all.first_where(kind => kind.title == title) else panic("no such species")
    )
  )
}

fn riverbank(tab: BrowserTab) -> Text { "{picked(tab, ".perches")} {picked(tab, ".fliers")}" }

fn arrange(tab: BrowserTab, perched: Str, flying: Str) {
  bank = Riverbank.spelled(perched, flying)
  while picked(tab, ".fliers").size > flying.size { tab.click("Remove a flier") }
  while picked(tab, ".fliers").size < flying.size { tab.click("Add a flier") }
  now = Riverbank.spelled(picked(tab, ".perches"), picked(tab, ".fliers"))
  for perch in Perch.all {
    sitter = bank.sitter(perch)
    if sitter != now.sitter(perch) { choose(tab, "On the {perch.title}", sitter.title) }
  }

  for place, flier in bank.flock {
    if flier != now.flock[place] { choose(tab, "Flier {place + 1}", flier.title) }
  }
}

test "the studio opens on the start of the crown, and closing it leaves the game as it was" {
  set_time_limit(120s)
  tab = open_game("/?crown=6")
  hurry_through(tab, [2])
  before = (crown(tab), flock(tab), closest(tab), tab.address())
  tab.press("s")
  expect riverbank(tab) == "WYWYWYW BWGBGB"
  arrange(tab, "BOGPYWB", "YPO")
  wait(5s)
  tab.click("Close")
  expect (crown(tab), flock(tab), closest(tab), tab.address()) == before and tally(tab)[1] == "1"
}

test "a flock has from three to seven fliers" {
  tab = open_studio("/?crown=12")
  expect tab.is_disabled("Add a flier") and not tab.is_disabled("Remove a flier")
  tab.focus("Remove a flier")
  for _ in 0..6 { tab.press("enter") }
  expect riverbank(tab) == "OWPWPWO BBP" and tab.is_disabled("Remove a flier")
  tab.focus("Add a flier")
  for _ in 0..6 { tab.press("enter") }
  expect riverbank(tab) == "OWPWPWO BBPWWWW"
}

test "edits last until another crown is begun" {
  set_time_limit(120s)
  tab = open_studio("/?crown=6")
  arrange(tab, "BOGPYWB", "YPOWGBB")
  for control in ["Close", "Album", "Play Emerald Wings", "Studio"] { tab.click(control) }
  expect riverbank(tab) == "BOGPYWB YPOWGBB"
  for control in ["Close", "Album", "Play Twins", "Album", "Play Emerald Wings", "Studio"] {
    tab.click(control)
  }

  expect riverbank(tab) == "WYWYWYW BWGBGB"
}

fn count(tab: BrowserTab) -> Text { tab.texts(css(".count")).join("") }

// The sketch and the par of each crown on the first shelf.
fn offers(tab: BrowserTab) -> List<Text> {
  shelf = ".shelf:nth-child(1 of .shelf)"
  pars = tab.texts(css("{shelf} .offer"))
  List.filled_by(
    pars.size,
    at => letters(tab, "{shelf} .offer:nth-child({at + 1}) .sketched") + " {pars[at]}",
  )
}

const nine: List<Text> = [
  "GWWWWWO Par 1", "BWWWWWO Par 1", "BWWGWWW Par 1", "WWWGWWW Par 2", "WWWGWWO Par 2",
  "GWWWWWW Par 2", "BWWWWWW Par 2", "WWWWWWO Par 3", "BWWGWWO Par 3",
]

test "the list has a sketch and a par for each crown, or says that there are none" {
  set_time_limit(120s)
  tab = open_studio("/?crown=6")
  expect count(tab) == "31 crowns" and offers(tab)[0] == "GYWYWYW Par 1"
  arrange(tab, "WWWWWWW", "BOG")
  wait(100ms)
  expect count(tab) == "9 crowns" and offers(tab) == nine
  arrange(tab, "WWWWWWW", "WWW")
  wait(100ms)
  expect count(tab).starts_with("No crown can be made") and offers(tab).is_empty()
}

test "while it's working the studio says so, takes edits, and offers nothing from before" {
  set_time_limit(120s)
  tab = open_studio("/?crown=6")
  arrange(tab, "WWPYPYB", "BOOGOPG")
  expect count(tab) == "Working out the crowns…" and offers(tab).is_empty()
  if each(false, true) {
    wait(100ms)
    expect count(tab) == "652 crowns"
  }

  arrange(tab, "WWWWWWW", "BOG")
  expect riverbank(tab) == "WWWWWWW BOG" and offers(tab).is_empty()
  for pause in [100ms, 10s] {
    wait(pause)
    expect count(tab) == "9 crowns" and offers(tab) == nine
  }
}

test "a picked crown can be given a title, and then copied or played" {
  set_time_limit(120s)
  (typed, title, query) = each(
    ("", "Studio Crown", ""),
    (
      "  <i>Two & Two</i> make four, always",
      "<i>Two & Two</i> make fo",
      "&title=%3Ci%3ETwo%20%26%20Two%3C%2Fi%3E%20make%20fo",
    ),
  )

  address = "/?from=WWWWWWW&flock=BOG&to=WWWGWWO" + query
  tab = open_studio("/?crown=6")
  arrange(tab, "WWWWWWW", "BOG")
  wait(100ms)
  tab.click("Par 2: white, white, white, green, white, white, orange")
  tab.type(css(".pick input"), typed)
  tab.click(css(".pick button", text: "Copy link"))
  wait(100ms)
  expect tab.copied() == "https://page.test{address}" and heading(tab) == "No. 6 Emerald Wings"
  tab.click("Play")
  expect heading(tab) == title and tab.address() == address and tab.count(css("dialog")) == 0
  expect (crown(tab), flock(tab), sketch(tab, "wanted").1) == ("WWWWWWW", "BOG", "WWWGWWO")
  expect tally(tab) == ["5 of 7", "0", "2"]
  tab.click("Studio")
  expect riverbank(tab) == "WWWWWWW BOG"
}

test "the list is narrowed by perches and symmetry, and says how many are shown" {
  set_time_limit(120s)
  tab = open_studio("/?crown=6")
  choose(tab, "Wanted on the top", "Morpho")
  expect count(tab) == "24 of 31 crowns"
  choose(tab, "Wanted on the top", "Any")
  tab.click("Symmetrical")
  expect count(tab) == "1 of 31 crowns" and offers(tab) == ["WGYBYGW Par 4"]
  choose(tab, "Wanted on the left eye", "Morpho")
  expect count(tab) == "No crown matches, out of 31." and offers(tab).is_empty()
  tab.click("Show all")
  expect count(tab) == "31 crowns" and not tab.is_checked("Symmetrical")
}

test "closing the studio keeps its edits, and forgets its filters" {
  set_time_limit(120s)
  tab = open_studio("/?crown=6")
  for control in ["Add a flier", "Symmetrical"] { tab.click(control) }
  wait(100ms)
  expect count(tab) == "1 of 31 crowns" and offers(tab) == ["WGYBYGW Par 5"]
  for control in ["Close", "Studio"] { tab.click(control) }
  expect riverbank(tab) == "WYWYWYW BWGBGBW" and not tab.is_checked("Symmetrical")
  expect count(tab) == "31 crowns"
}

test "the list is narrowed by par too, which still shows when the riverbank changes" {
  set_time_limit(120s)
  tab = open_studio("/?crown=12")
  expect count(tab) == "374 crowns"
  tab.type("Par", "Par 9")
  expect offers(tab) == ["BPOPOPO Par 9"]
  tab.type("Par", "Par 8")
  tab.click("Symmetrical")
  choose(tab, "Wanted on the top", "Morpho")
  expect offers(tab) == ["WGOBOGW Par 8", "PPOBOPP Par 8"]
  tab.click("Show all")
  tab.type("Par", "Par 8")
  arrange(tab, "WWWWWWW", "BOG")
  wait(100ms)
  expect count(tab) == "No crown matches, out of 9." and tab.value("Par") == "8"
  tab.type("Par", "Any par")
  expect offers(tab) == nine
}

test "the keyboard alone can change a perch, reach the last crown and play it" {
  set_time_limit(120s)
  tab = open_game("/?crown=6")
  for key in ["s", "tab", "enter", "down", "enter"] { tab.press(key) }
  expect riverbank(tab) == "YYWYWYW BWGBGB"
  for key in ["enter", "up", "enter"] { tab.press(key) }
  wait(100ms)
  while not tab.is_focused("Show all") { tab.press("tab") }
  for _ in 0..31 { tab.press("tab") }
  for key in ["enter", "escape", "enter", "enter"] { tab.press(key) }
  expect sketch(tab, "wanted").1 == "BGBBYGW" and tally(tab)[2] == "7"
}

test "on a phone the studio fits, and touch alone can set a crown and play it" {
  set_time_limit(120s)
  (width, height) = each((320, 568), (568, 320), (768, 1024))
  tab = open_blank_tab()
  tab.add_touch_screen()
  tab.resize(width, height)
  tab.set_frame_rate(10)
  tab.visit("/?crown=6")
  for control in ["Studio", "Add a flier", "Remove a flier", "On the top"] { tab.tap(control) }
  tab.tap(role(:option, "Sulphur"))
  tab.tap("Symmetrical")
  wait(1s)
  expect not tab.overflows_horizontally(css("html, .studio, .bench, .riverbank, .shelves"))
  for box in tab.bounding_boxes(css(".picker")) { expect box.width >= 32.0 }
  tab.tap(css(".offer"))
  tab.type(css(".pick input"), "W".repeat(24))
  expect not tab.overflows_horizontally(css(".pick"))
  tab.tap("Play")
  expect sketch(tab, "wanted").1 == "WGYBYGW"
  expect not tab.overflows_horizontally(css("html, .request"))
  for box in tab.bounding_boxes(css(".wanted, .blink")) { expect box.y + box.height <= F64(height) }
}

test "a long list is drawn a part at a time, and can be scrolled to its end" {
  set_time_limit(120s)
  last = "Par 9: blue, purple, orange, purple, orange, purple, orange"
  tab = open_studio("/?crown=12")
  expect tab.count(css(".offer")) < 100 and not tab.is_visible(last)
  for _ in 0..3 {
    tab.scroll_by(css(".shelves"), 0.0, 20_000.0)
    wait(300ms)
  }

  expect tab.is_visible(last)
}

test "in a very low window, the studio's drawings are as large as on a phone that's on its side" {
  set_time_limit(120s)
  tab = open_studio("/")
  tab.click(css(".shelf:nth-child(1 of .shelf) .offer:first-child"))
  wait(1s)
  for (width, height) in [(560, 320), (560, 240), (427, 240), (320, 180)] {
    tab.resize(width, height)
    (perches, sketch) =
      (tab.bounding_box(css(".perches")), tab.bounding_box(css(".pick form > svg")))
    expect (height, perches.width >= 210.0, sketch.width >= 85.0) == (height, true, true)
  }
}
