import test_tabs { BrowserTab, becomes_true, css, open_blank_tab, wait }
import ./helpers {
  crown, finish_scramble, finish_trial, flock, follow_link, heading, hurry_through, open_album,
  open_game, open_link, shuffled_trio, sketch, tally, trio, trio_route,
}
import ./wild

with test_tabs

fn won(address: Str, route: [Int]) -> BrowserTab {
  tab = open_link(address)
  hurry_through(tab, route)
  tab
}

fn shuffle(tab: BrowserTab) {
  tab.click("Shuffle")
  expect becomes_true(5s, () => tab.count(css("dialog")) == 0)
}

fn shuffle_from_album(tab: BrowserTab, title: Str) {
  for control in ["Album", "See {title}, 3 stars"] { tab.click(control) }
  shuffle(tab)
}

fn remark(tab: BrowserTab) -> Text { tab.texts(css(".portrait [role=status]")).join("") }

test "a shuffled crown has its own link and portrait, and can be shuffled in turn" {
  tab = won(trio, trio_route)
  expect tab.is_focused("Next crown") and remark(tab) == ""
  shuffle(tab)
  expect tab.address() == shuffled_trio + "&title=Trio"
  expect heading(tab) == "Trio" and tally(tab)[1..] == ["0", "3"]
  hurry_through(tab, [0, 0, 2])
  shuffle(tab)
  expect flock(tab) == "BOG" and tab.address() == trio
  expect open_album(tab).totals == "2 portraits, 6 stars"
}

test "a shuffle that comes to a half-made crown brings its blinks back" {
  tab = won(trio, trio_route)
  shuffle(tab)
  hurry_through(tab, [0])
  if each(false, true) { tab.visit("/") }
  shuffle_from_album(tab, "Trio")
  expect crown(tab) == "BWWGWWW" and flock(tab) == "WWO" and tally(tab)[1] == "1"
  tab.click("Undo")
  expect crown(tab) == "WWWWWWW" and flock(tab) == "BGO"
}

test "a numbered crown's shuffles are studio crowns, in more than one order" {
  set_time_limit(120s)
  tab = won("/?crown=6", [2, 5, 4, 0])
  shuffle(tab)
  var flocks = Set<Text>()
  for _ in 0..30 {
    expect heading(tab) == "Emerald Wings" and crown(tab) == "WYWYWYW"
    expect sketch(tab, "wanted").1 == "WGYBYGW"
    fliers = flock(tab)
    expect fliers.starts_with("B") and fliers.bytes.sorted() == "BBBGGW".bytes
    expect fliers is not "BWGBGB" | "BGBBWG" | "BBWGBG"

    // No two of these are the same ring.
    expect flocks.has(fliers) or not flocks.keys().any(other => (other + other).contains(fliers))
    _ = flocks.add(fliers)
    shuffle_from_album(tab, "Emerald Wings")
  }

  expect flocks.size > 1
  before = flock(tab)
  tab.reload()
  finish_trial(tab)
  expect flock(tab) == before and heading(tab) == "Emerald Wings"
  expect open_album(tab).totals == "1 portrait, 3 stars"
    and tab.is_visible("See Emerald Wings, 3 stars")
}

test "if there's no other order, the portrait says so, and nothing changes" {
  tab = won("/?crown=5", [3, 0, 3])
  saved = tab.stored_keys(:unsent).map(key => tab.stored(:unsent, key))
  for _ in 0..2 {
    tab.click("Shuffle")
    expect remark(tab) == "Looking for another order…"
    wait(1s)
    expect remark(tab) == "No other order can make this crown." and tab.address() == "/?crown=5"
  }

  expect tab.stored_keys(:unsent).map(key => tab.stored(:unsent, key)) == saved
  tab.press("escape")
  expect tally(tab)[..2] == ["7 of 7", "3"]
  tab.click("Album")
  expect tab.count(css(".studio-crowns .tile")) == 0
  tab.click("See Marigold, 3 stars")
  expect remark(tab) == ""
}

test "a shuffle never gives the same ring, begun from another flier" {
  tab = won("/?from=WWWWWWW&flock=BBOO&to=BWWWWWO", [1])
  tab.press("escape")
  for _ in 0..8 {
    shuffle_from_album(tab, "Studio Crown")
    expect tab.address() == "/?from=WWWWWWW&flock=BOBO&to=BWWWWWO"
  }
}

test "a ring that a link writes from another flier is a separate crown from the shuffle's" {
  half_made = "/?from=WWWWWWW&flock=BBOO&to=BWWWWWO"
  tab = open_link(half_made)
  hurry_through(tab, [0])
  follow_link(tab, half_made.replace("BBOO", "BOBO"))
  hurry_through(tab, [0])
  shuffle(tab)
  expect flock(tab) == "BOOB" and tally(tab)[1] == "0"
  follow_link(tab, half_made)
  expect tally(tab)[1] == "1" and crown(tab) == "BWWBWWW"
}

test "a crown keeps its own blinks when it's shuffled, and its shuffle is played" {
  tab = won("/?crown=6", [2, 5, 4, 0])
  tab.click("Play again")
  hurry_through(tab, [2])
  before = (crown(tab), flock(tab))
  shuffle_from_album(tab, "Emerald Wings")
  expect tally(tab)[1] == "0" and crown(tab) == "WYWYWYW"
  hurry_through(tab, [0])
  shuffled = tab.address()
  tab.visit("/?crown=6")
  expect tally(tab)[1] == "1" and (crown(tab), flock(tab)) == before
  follow_link(tab, shuffled)
  expect tally(tab)[1] == "1"
}

test "a shuffle has the title of the portrait that's shown, whichever crown is being played" {
  tab = won(trio, trio_route)
  follow_link(tab, trio.replace("Trio", "Other"))
  hurry_through(tab, trio_route)
  shuffle(tab)
  expect heading(tab) == "Other"
  shuffle_from_album(tab, "Trio")
  expect heading(tab) == "Trio"
}

test "a wild crown can be shuffled" {
  tab = won("/?crown=37", wild.numbered(37).request.route.map(leader => Int(leader)))
  shuffle(tab)
  expect heading(tab) == "Misty Garland" and sketch(tab, "wanted").1 == "WPYGYPO"
  expect crown(tab) == "GYWYWYG" and flock(tab).bytes.sorted() == "BBOOPPP".bytes
}

test "leaving the portrait calls off a shuffle that's still being looked for" {
  (control, left_on) =
    each(("", "Trio"), ("Play again", "Trio"), ("Next crown", "No. 1 First Light"))
  tab = won(trio, trio_route)
  tab.click("Shuffle")
  expect remark(tab) == "Looking for another order…"
  if control.is_empty() { tab.press("escape") } else { tab.click(control) }
  wait(1s)
  expect heading(tab) == left_on and not tab.address().contains("BGO")
}

test "Shuffle works from the keyboard, and a key that's held on it does nothing more" {
  key = each("enter", "space")
  tab = won(trio, trio_route)
  for _ in 0..2 { tab.press("shift+tab") }
  expect tab.is_focused("Shuffle")
  tab.key_down(key)
  for _ in 0..5 {
    wait(200ms)
    tab.key_repeat(key)
  }

  tab.key_up(key)
  wait(4s)
  expect flock(tab) == "BGO" and tally(tab)[1] == "0"
  tab.press("space")
  finish_scramble(tab)
  expect tally(tab)[1] == "1"
}

test "at every size, the portrait, its remark and its four buttons are in view" {
  set_time_limit(120s)
  tab = won("/?crown=5", [3, 0, 3])
  wait(1s)
  before = tab.bounding_box("Shuffle")
  tab.click("Shuffle")
  expect becomes_true(5s, () => remark(tab).starts_with("No other order"))

  // The remark doesn't move a button from under a finger.
  expect tab.bounding_box("Shuffle") == before
  for width in [320, 360, 390, 559, 560, 667, 844, 1280] {
    for height in [320, 375, 520, 521, 568, 740, 1024] {
      if width < 560 and height < 568 { continue }
      tab.resize(width, height)
      size = "{width} by {height}"
      frame = tab.bounding_box(css(".portrait"))
      boxes = tab.bounding_boxes(css("#portrait, .remark, .portrait button"))
      expect boxes.size == 6 and frame.y >= 0.0 and frame.y + frame.height <= F64(height)
      expect frame.x >= 0.0 and frame.x + frame.width <= F64(width)
      outside = boxes.filter(box => box.y < frame.y or box.y + box.height > frame.y + frame.height)
      expect (size, outside) == (size, [])
      expect (size, tab.overflows_horizontally(css(".portrait, .portrait button"))) == (size, false)
    }
  }
}

test "on a phone, a portrait can be shuffled by touch" {
  set_time_limit(120s)
  (width, height) = each((320, 568), (568, 320))
  tab = open_blank_tab()
  tab.add_touch_screen()
  tab.resize(width, height)
  tab.set_frame_rate(10)
  follow_link(tab, "/?from=WWWWWWW&flock=BOG&to=BWWWWWO")
  tab.tap("Blink")
  expect becomes_true(10s, () => tab.is_visible("Shuffle"))
  tab.tap("Shuffle")
  expect becomes_true(5s, () => flock(tab) == "BGO")
}

// Turns the wheel over the portrait, from its top, until this part is wholly in view.
fn can_scroll_to(tab: BrowserTab, part: Str, width: Int, height: Int) -> Bool {
  tab.scroll_by(css(".portrait"), 0.0, -1000.0)
  for _ in 0..12 {
    (frame, box) = (tab.bounding_box(css(".portrait")), tab.bounding_box(part))
    if box.x >= max(frame.x, 0.0)
        and box.y >= max(frame.y, 0.0)
        and box.x + box.width <= min(frame.x + frame.width, F64(width))
        and box.y + box.height <= min(frame.y + frame.height, F64(height)) {
      return true
    }

    tab.scroll_by(css(".portrait"), 0.0, 60.0)
  }

  false
}

fn expect_whole_picture(tab: BrowserTab, width: Int, height: Int) {
  size = "{width} by {height}"
  picture = tab.bounding_box(css("#portrait"))

  // It hangs at a slant, which makes its box 2.5% wider than it is.
  expect (size, picture.width / 1.025 >= 150.0) == (size, true)
  tab.scroll_by(css(".portrait"), 0.0, -1000.0)
  top = tab.bounding_box(css("#portrait")).y
  expect (size, top >= max(tab.bounding_box(css(".portrait")).y, 0.0)) == (size, true)
  parts = [
    css("#portrait text", text: "★★★"),
    "Play again",
    "Shuffle",
    "Save picture",
    "Next crown",
  ]
  expect (size, parts.filter(part => not can_scroll_to(tab, part, width, height))) == (size, [])
  expect (size, tab.overflows_horizontally(css(".portrait, .portrait button"))) == (size, false)
}

test "in a small or zoomed window, the portrait has its picture, and all of it can be reached" {
  set_time_limit(120s)
  tab = won("/?crown=1", [3])
  wait(1s)
  for (width, height) in [(427, 240), (540, 270), (500, 320), (320, 180)] {
    tab.resize(width, height)
    expect_whole_picture(tab, width, height)
  }
}

// The sizes take in both sides of each step in the style sheet.
test "from 320 by 180 up, the picture is 150 pixels wide or more, and nothing is out of reach" {
  set_time_limit(120s)
  width = each(320, 559, 560, 1280)
  tab = won("/?crown=1", [3])
  wait(1s)
  for height in [180, 240, 319, 400, 520, 521] {
    tab.resize(width, height)
    expect_whole_picture(tab, width, height)
  }
}

test "in a small window, a portrait opens on its picture, and Enter still goes on" {
  tab = open_game("/?crown=1")
  tab.resize(427, 240)
  hurry_through(tab, [3])
  wait(2s)
  expect tab.bounding_box(css("#portrait")).y >= tab.bounding_box(css(".portrait")).y
  tab.press("enter")
  expect heading(tab) == "No. 2 The Quarrel"
}
