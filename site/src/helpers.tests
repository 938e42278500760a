// Ways for a page test to read the picture, and to play.
import test_tabs { BrowserTab, becomes_true, css, open_tab, wait }
import ./species { Species }

// Fewer frames make a test quicker, and the game keeps the same time. The sound is turned off,
// since it would move every test to a real browser.
pub fn open_game(address: Str = "/", browser: Str = "tab") -> BrowserTab {
  tab = open_tab(address, browser: browser)
  tab.set_frame_rate(10)
  tab.store(:local, "crown-of-butterflies.sound", "false")
  tab
}

// The same address in a browser that has been killed and started again. That can undo the last
// minute of saves, and only those in `:unsent` come back, a moment after the page opens.
pub fn after_a_crash(tab: BrowserTab) -> BrowserTab {
  restarted = open_tab(tab.address(), browser: "after the crash of tab {tab.number}")
  put_back_saves(tab, restarted)
  restarted
}

pub fn put_back_saves(crashed: BrowserTab, restarted: BrowserTab) {
  for key in crashed.stored_keys(:unsent) {
    restarted.store(:unsent, key, crashed.stored(:unsent, key))
  }
}

// An attribute of each of these groups, or of a part of each, in the order that they're drawn.
pub fn attributes(tab: BrowserTab, groups: Str, name: Str, part: Str = "") -> List<Text> {
  List.filled_by(
    tab.count(css(groups)),
    at => tab.attribute(css("{groups}:nth-child({at + 1} of {groups}) {part}".trim()), name)
      else "",
  )
}

// Where each of these groups is drawn, as "x y" in whole numbers.
pub fn places(tab: BrowserTab, groups: Str) -> List<Text> {
  attributes(tab, groups, "transform")
    .map(transform => transform.cut(')').0.replace("translate(", "").replace(".0", ""))
}

// The places of the perches, clockwise from the left eye.
pub const ring: List<Text> = [
  "-156 46", "-166 -66", "-101 -146", "0 -174", "101 -146", "166 -66", "156 46",
]

// The color letters of the butterflies in these groups, in the order that they're drawn.
pub fn letters(tab: BrowserTab, groups: Str) -> Text {
  var found = ""
  for name in attributes(tab, groups, "data-species", part: "[data-species]") {
    species = Species.from_name(name) else panic("that isn't a butterfly")
    found.push(species.letter)
  }

  found
}

pub fn crown(tab: BrowserTab) -> Text { letters(tab, ".perched") }
pub fn flock(tab: BrowserTab) -> Text { letters(tab, ".flying") }
pub fn closest(tab: BrowserTab) -> Text { letters(tab, ".closest") }

// "In place", "Blinks" and "Par".
pub fn tally(tab: BrowserTab) -> List<Text> { tab.texts(css(".tally dd")) }

pub fn status(tab: BrowserTab) -> Text { tab.texts(css(".status-line")).join("") }

pub fn finish_scramble(tab: BrowserTab) {
  expect becomes_true(10s, () => tab.count(css(".dancer")) == 0)
}

// Waits until the flier in this place leads the closest pair, blinks, and watches the scramble.
pub fn blink_at(tab: BrowserTab, leader: Int) {
  follower = (leader + 1) % tab.count(css(".flying"))
  expect becomes_true(20s, () => is_closest(tab, leader) and is_closest(tab, follower))
  tab.click("Blink")
  finish_scramble(tab)
}

// Brings the flier in this place to the front of the closest pair, without waiting for it.
pub fn skip_to(tab: BrowserTab, leader: Int) {
  follower = (leader + 1) % tab.count(css(".flying"))
  while not (is_closest(tab, leader) and is_closest(tab, follower)) { tab.press("right") }
}

fn is_closest(tab: BrowserTab, place: Int) -> Bool {
  tab.count(css(".closest:nth-child({place + 1} of .flying)")) == 1
}

// What the sketch with this class says it shows, and the butterflies that it really has.
pub fn sketch(tab: BrowserTab, class: Str) -> (Text, Text) {
  label = tab.attribute(css(".{class} svg"), "aria-label") else ""
  (label, letters(tab, ".{class} .sketched"))
}

pub fn win_with(tab: BrowserTab, route: [Int]) {
  for leader in route { blink_at(tab, leader) }
  wait(1s)
  expect tab.count(css("dialog.portrait")) == 1
}

pub fn heading(tab: BrowserTab) -> Text { tab.texts(css(".request h2")).join("") }

// The album's totals, and the labels of its numbered portraits and of all its studio crowns.
pub data ShownAlbum { totals: Text, numbered: List<Text>, studio: List<Text> }

// Reads an album that's already open.
pub fn read_album(tab: BrowserTab) -> ShownAlbum {
  expect tab.is_visible(css("dialog.album"))
  ShownAlbum {
    totals: tab.texts(css(".album header p")).join(""),
    numbered: tile_labels(tab, ".album > .tiles", ".earned"),
    studio: tile_labels(tab, ".studio-crowns", ".tile"),
  }
}

fn tile_labels(tab: BrowserTab, section: Str, kind: Str) -> List<Text> {
  List.filled_by(
    tab.count(css("{section} {kind}")),
    at => tab.name_of(css("{section} :nth-child({at + 1} of {kind})")),
  )
}

pub fn open_album(tab: BrowserTab) -> ShownAlbum {
  tab.click("Album")
  read_album(tab)
}

// A studio crown is tested before it's played.
pub fn finish_trial(tab: BrowserTab) {
  expect becomes_true(5s, () => tab.count(css(".trial")) == 0)
}

pub fn open_link(address: Str) -> BrowserTab {
  tab = open_game(address)
  finish_trial(tab)
  tab
}

pub fn follow_link(tab: BrowserTab, address: Str) {
  tab.visit(address)
  finish_trial(tab)
}

// Makes these blinks without waiting for the flock to come round.
pub fn hurry_through(tab: BrowserTab, route: [Int]) {
  for leader in route {
    skip_to(tab, leader)
    blink_at(tab, leader)
  }

  wait(1s)
}

pub const untitled_trio = "/?from=WWWWWWW&flock=BOG&to=BWWGWWO"
pub const trio = untitled_trio + "&title=Trio"
pub const trio_route: List<Int> = [2, 2, 1]
pub const shuffled_trio = "/?from=WWWWWWW&flock=BGO&to=BWWGWWO"
pub const blue_moon = "/?from=WYWYWYW&flock=BWGBGB&to=YGBBYGY"
pub const blue_moon_route: List<Int> = [2, 5, 4, 5, 4, 4, 5]
pub const copy_of_first_light = "/?from=WYWYWYW&flock=YWYBOW&to=BYWYWYO"
