import ./catalog { catalog }
import ./riverbank { spelled_crown, spelling }
import ./species { Species }

test "a link's crowns read from the left eye, and its flock from the closest flier" {
  expect Design.read("WYPGOBB", "BWG", "OWWWWWY") == Design {
    start: Riverbank {
      crown: [:white, :sulphur, :purplewing, :malachite, :julia, :morpho, :morpho],
      flock: [:morpho, :white, :malachite],
    },
    wanted: [:julia, :white, :white, :white, :white, :white, :sulphur],
  }
}

test "a part with a wrong letter, or too few or too many, is malformed" {
  for flock in ["", "B", "BW", "BWGBGBOO", "bwg", "BWG ", "BWÖ"] {
    expect Design.read("WYWYWYW", flock, "YGBBYGY") is none
  }

  for crown in ["", "YGBBYG", "YGBBYGYY", "YGBXYGY", "ygbbygy"] {
    expect Design.read("WYWYWYW", "BWGBGB", crown) is none
    expect Design.read(crown, "BWGBGB", "YGBBYGY") is none
  }
}

test "a design reads back from its letters" (from: Crown, fliers: [Species; 7], wanted: Crown) {
  start = Riverbank { crown: from, flock: fliers[..each(3, 7)] }
  expect Design.read(spelling(from), spelling(start.flock), spelling(wanted))
    == Design { start, wanted }
}

test "a design passes its test just when the studio lists its crown, and at the same par" {
  start = Riverbank.spelled("WYWYWYW", "BWGBGB")
  for listed in catalog(start) {
    expect Design { start, wanted: listed.wanted }.tested()?.par() == listed.par()
  }

  for unlisted in ["BGYBYGB", "WYWYWYW"] {
    expect Design { start, wanted: spelled_crown(unlisted) }.tested() is none
  }
}

test "a title is trimmed, cut to 24 characters, and never empty" {
  expect tidy_title("\u{a0} Blue Moon\n") == "Blue Moon"
  expect tidy_title("  abcdefghijklmnopqrstuvwxyz") == "abcdefghijklmnopqrstuvwx"
  expect tidy_title("abcdefghijklmnopqrstuvw xyz") == "abcdefghijklmnopqrstuvw"
  expect tidy_title("a\u{0}b") == "a b"
  for char in ["é", "e\u{301}", "🦋", "🇧🇷"] {
    expect tidy_title(char.repeat(25)) == char.repeat(24)
  }

  for blank in ["", "  ", "\u{3000}\t\u{1}"] { expect tidy_title(blank) == "Studio Crown" }
}

test "a title that has been tidied comes through a link unchanged" (typed: Text) {
  expect tidy_title(tidy_title(typed)) == tidy_title(typed)
}
