import test_tabs { becomes_true, css, open_tab, wait }
import ./helpers {
  blink_at, crown, finish_scramble, flock, heading, letters, open_game, sketch, status, tally,
  win_with,
}
import ./wild { numbered }

with test_tabs

test "the first screen shows the first request, and the turtle as it begins" {
  tab = open_game()
  expect heading(tab) == "No. 1 First Light"
  expect tab.attribute(css(".wanted svg"), "aria-label")
    == "Wanted: blue, yellow, white, yellow, white, yellow, orange"
  expect crown(tab) == "WYWYWYW" and flock(tab) == "YWYBOW"
  expect tally(tab) == ["5 of 7", "0", "1"]
  expect tab.is_disabled("Undo") and tab.is_disabled("Start over")
}

test "a blink swaps the drinkers for the two fliers in the glow, and Undo swaps them back" {
  tab = open_game()
  blink_at(tab, 4)
  expect status(tab) == "Julia takes the right eye and White the left eye."
  expect crown(tab) == "WYWYWYO" and flock(tab) == "YWYBWW"
  expect tally(tab) == ["6 of 7", "1", "1"]
  tab.click("Undo")
  expect crown(tab) == "WYWYWYW" and flock(tab) == "YWYBOW"
  expect tally(tab) == ["5 of 7", "0", "1"]
}

test "a press on the picture blinks too, and Start over takes back every blink" {
  tab = open_game()
  tab.click(css(".stage"))
  finish_scramble(tab)
  tab.click(css(".stage"))
  finish_scramble(tab)
  expect tally(tab)[1] == "2"
  tab.click("Start over")
  expect crown(tab) == "WYWYWYW" and flock(tab) == "YWYBOW" and tally(tab)[1] == "0"
}

test "the report of a quarrel gives each butterfly's last perch" {
  tab = open_game()
  win_with(tab, [3])
  tab.click("Next crown")
  blink_at(tab, 3)
  expect crown(tab) == "BYWGWYW"
  expect status(tab) == "Morpho takes the left eye, Malachite the top and White the right eye."
}

test "all thirteen butterflies stay in the picture, and a second press in a scramble is ignored" {
  tab = open_game()
  always(
    () => tab.count(css(".actors [data-species]")) == 13,
    () => {
      tab.click(css(".stage"))
      wait(300ms)
      tab.click(css(".stage"))
      wait(5s)
    },
  )
  expect tally(tab)[1] == "1" and crown(tab) == "YYWYWYW"
}

test "Undo in the middle of a scramble takes back just that blink" {
  tab = open_game()
  blink_at(tab, 0)
  tab.click("Blink")
  wait(500ms)
  tab.click("Undo")
  wait(5s)
  expect tally(tab)[1] == "1" and crown(tab) == "YYWYWYW" and flock(tab) == "WWYBOW"
}

test "the forecast is the crown that a blink then makes" {
  tab = open_game()
  expect sketch(tab, "wanted").1 == "BYWYWYO"
  expect sketch(tab, "forecast").1 == "YYWYWYW"
  wait(3.2s)
  expect sketch(tab, "forecast")
    == ("If you blink now: blue, yellow, yellow, yellow, white, yellow, white", "BYYYWYW")
  expect tab.count(css(".winning")) == 0
  tab.click("Blink")
  finish_scramble(tab)
  expect crown(tab) == "BYYYWYW"
}

test "the forecast lights up for the blink that would finish the crown" {
  tab = open_game()
  wait(4.8s)
  expect sketch(tab, "winning").1 == "BYWYWYO"
}

test "a tag stays beside each perch until it has the color that's wanted" {
  tab = open_game()
  expect tab.count(css(".wish:not(.granted)")) == 2
  blink_at(tab, 4)
  expect tab.count(css(".wish:not(.granted)")) == 1
  expect tab.attribute(css(".wish:not(.granted) path"), "fill") == "#1f9bff"
}

test "the field guide has the species that are here, boldest first, with their favorite perches" {
  tab = open_game()
  expect tab.texts(css(".guide strong")) == ["Morpho", "Julia", "Sulphur", "White"]
  expect tab.count(css(".guide li:nth-child(2) .filled")) == 5

  // These go round the ring from the left eye. The Julia doesn't rank that eye, nor the Morpho the
  // other.
  expect tab.texts(css(".guide li:nth-child(1) text")) == ["1", "5", "3", "2", "4", "6"]
  expect tab.texts(css(".guide li:nth-child(2) text")) == ["6", "3", "4", "2", "5", "1"]
}

test "the field guide numbers each species' perches in the order that it really tries them" {
  tab = open_game("/?crown=1000")
  var numbers = List<Text>()
  for nth in 1..=6 {
    numbers.push(tab.texts(css(".guide li:nth-child({nth}) text")).join(""))
  }

  expect numbers == ["153246", "634251", "135264", "364521", "123456", "654321"]
  expect tab.attribute(css(".guide li:nth-child(3) .favorites"), "aria-label")
    == "Tries left eye, top, left brow, right brow, left crest, right crest"
}

test "finishing a crown earns its portrait, and leads on to the next, even after a reload" {
  tab = open_game()
  win_with(tab, [3])
  expect letters(tab, ".painted") == "BYWYWYO"
  expect tab.texts(css("#portrait text")) == ["First Light", "★★★"]
  expect tab.is_visible("Crowned in 1 blink. It can't be done in fewer.")
  tab.click("Next crown")
  expect heading(tab) == "No. 2 The Quarrel" and tally(tab) == ["5 of 7", "0", "1"]
  tab.reload()
  expect heading(tab) == "No. 2 The Quarrel"
}

test "a longer way earns fewer stars, and can be played again" {
  tab = open_game()
  win_with(tab, [0, 3])
  expect tab.texts(css("#portrait text"))[1] == "★★☆"
  expect tab.is_visible("Crowned in 2 blinks. It can be done in 1.")
  tab.click("Play again")
  expect heading(tab) == "No. 1 First Light" and crown(tab) == "WYWYWYW"
}

test "a finished crown can't be blinked away, and its portrait can be seen again" {
  tab = open_game()
  win_with(tab, [3])
  tab.press("escape")
  tab.click(css(".stage"))
  wait(3s)
  expect crown(tab) == "BYWYWYO" and tally(tab) == ["7 of 7", "1", "1"]
  tab.click("Portrait")
  expect tab.is_visible("Save picture")
}

test "Space on a button presses that button, and doesn't blink" {
  tab = open_game()
  tab.press_in("Hold", "space")
  finish_scramble(tab)
  expect tab.attribute("Hold", "aria-pressed") == "true" and tally(tab)[1] == "0"
}

test "the saved picture is a whole SVG file of the crown" {
  tab = open_game()
  win_with(tab, [3])
  tab.click("Save picture")
  [file] = tab.downloads() else panic("there should be one download")
  markup = file.text()
  expect file.name == "crown-1.svg"
  expect markup.starts_with("<svg") and markup.contains(`xmlns="http://www.w3.org/2000/svg"`)
  expect markup.split_text("data-species").list().size == 8 and markup.contains("First Light")
}

// The other tests of these crowns run as native code, and this one runs the page's JavaScript.
test "a link to a wild crown opens the same crown for everyone" {
  tab = open_game("/?crown=37")
  expect heading(tab) == "No. 37 Misty Garland" and sketch(tab, "wanted").1 == "WPYGYPO"
  expect crown(tab) == "GYWYWYG" and flock(tab) == "BBOPPPO" and tally(tab)[2] == "3"
  tab.visit("/?crown=1000000000")
  expect heading(tab) == "No. 1000000000 Drifting Halo" and sketch(tab, "wanted").1 == "WGYBYGW"
  expect crown(tab) == "GWWYWWG" and flock(tab) == "YGBYBBB" and tally(tab)[2] == "5"
}

test "the crown after the highest that a link can name has a link that works" {
  set_time_limit(120s)
  tab = open_game("/?crown=1000000000")
  win_with(tab, numbered(1_000_000_000).request.route.map(leader => Int(leader)))
  tab.click("Next crown")
  friend = open_tab(tab.address(), browser: "phone")
  expect heading(friend) == heading(tab)
}

test "the last commission leads on to a wild crown, which the hints can finish in par" {
  set_time_limit(120s)
  tab = open_game("/?crown=12")
  win_with(tab, [0, 0, 3, 1, 4, 0, 5])
  expect letters(tab, ".painted") == "PGOBOGP"
  tab.click("Next crown")
  expect tab.address() == "/?crown=13" and heading(tab).starts_with("No. 13 ")

  wanted = sketch(tab, "wanted").1
  while crown(tab) != wanted {
    tab.click("Hint")
    expect becomes_true(20s, () => tab.count(css(".hinted.closest")) == 2)
    tab.click("Blink")
    finish_scramble(tab)
  }

  wait(1s)
  expect tab.texts(css("#portrait text"))[1] == "★★★"
}

test "the page fits a phone, with the request, the turtle and the Blink button all in view" {
  tab = open_game("/?crown=8")
  for (width, height) in [(360, 700), (844, 390), (1024, 680)] {
    tab.resize(width, height)
    expect not tab.overflows_horizontally(css("html"))
    for part in [".wanted", ".stage", ".blink"] {
      box = tab.bounding_box(css(part))
      expect box.y >= 0.0 and box.y + box.height <= F64(height)
    }
  }
}

// The sizes take in both sides of each step in the style sheet, down to the smallest phone.
test "at every size, the request, the turtle and all the buttons are in view, and hold their words" {
  set_time_limit(120s)

  // This crown has the longest advice.
  tab = open_game("/?crown=8")
  for width in [320, 360, 559, 560, 640, 700, 701, 760, 1000, 1001, 1240, 1241] {
    for height in [320, 375, 520, 521, 568, 640, 740, 741, 1024] {
      if width < 560 and height < 568 { continue }
      tab.resize(width, height)
      size = "{width} by {height}"
      boxes = tab.bounding_boxes(css(".wanted, .stage, .status-line, button"))
      expect (size, boxes.filter(box => box.y + box.height > F64(height))) == (size, [])
      expect (size, tab.overflows_horizontally(css("html, .controls, .request, button")))
        == (size, false)
    }
  }
}

test "in a narrow window, the notebook doesn't cover the Hint button" {
  tab = open_game()
  tab.resize(720, 540)
  expect not tab.bounding_box("Hint").overlaps(tab.bounding_box(css(".guide")))
}

test "on a small phone that's on its side, the glowing fliers and the Blink button are in view" {
  tab = open_game()
  tab.resize(667, 375)
  for box in tab.bounding_boxes(css(".closest, .blink")) { expect box.y + box.height <= 375.0 }
}

const style_sheet: Str = embed "../style.css"

// The selector of each of the page's own rules that's written on one line and sets a background.
fn selectors_with_backgrounds() -> List<Text> {
  style_sheet.lines()
    .filter(line => line.contains("\{") and line.contains("background"))
    .map(line => copy line.cut('{').0.trim())
}

// Stet's notice has white words, and moves into whichever dialog is open.
test "the page's styles don't repaint the notice that Sound couldn't be saved" {
  tab = open_game()
  tab.set_storage_full(true)
  for control in ["Sound", "Album"] { tab.click(control) }
  expect tab.count(css("dialog button", text: "Dismiss")) == 1
  expect selectors_with_backgrounds().filter(it => tab.count(css(it, text: "Dismiss")) > 0) == []
}

test "pressing things at random breaks nothing" {
  set_time_limit(120s)
  tab = open_game()
  for _ in 0..6 {
    tab.run_random_steps(12)
    wait(2s)
    expect tab.count(css(".actors [data-species]")) >= 12
  }
}
