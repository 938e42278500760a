import ./design { Design }
import ./riverbank { Riverbank }

fn won(crown: CrownId, blinks: Size) -> Keepsake {
  portrait = Portrait {
    number: crown.number(),
    title: "",
    light: :noon,
    crown: [:white; 7],
    blinks,
    par: 1,
  }

  Keepsake { crown, deed: :won(portrait), since: Clock.now() }
}

fn blinked(crown: CrownId, route: [Size]) -> Keepsake {
  Keepsake {
    crown,
    deed: :blinked(HalfMade { title: "", route }, Replaced([])),
    since: Clock.now(),
  }
}

// Two crowns that differ in only one part would seldom be drawn.
fn with_neighbors(design: Design, other: Design, number: Int) -> List<CrownId> {
  [
    :numbered(number),
    :numbered(number / 10),
    :studio(design),
    :studio(Design { ..design, wanted: other.wanted }),
    :studio(Design { ..design, start: Riverbank { ..design.start, crown: other.start.crown } }),
    :studio(Design { ..design, start: Riverbank { ..design.start, flock: other.start.flock } }),
  ]
}

test "two keepsakes share a name just when they're one crown's blinks, or the same score on it" (
  design: Design,
  other: Design,
  number: Int,
  blinks: u8,
) {
  crowns = with_neighbors(design, other, number)
  for one in crowns {
    for another in crowns {
      expect (blinked(one, [0]).name() == blinked(another, [1, 2]).name()) == (one == another)
      expect (won(one, blinks).name() == won(another, blinks).name()) == (one == another)
      expect won(one, blinks).name() != won(another, Size(blinks) + 1).name()
      expect won(one, blinks).name() != blinked(another, [0]).name()
    }
  }
}

test "a keepsake comes back from its text" (design: Design, other: Design, number: Int) {
  for crown in with_neighbors(design, other, number) {
    for keepsake in [won(crown, 3), blinked(crown, [0, 2])] {
      expect json.try_decode<Keepsake>(json.encode(keepsake)) == keepsake
    }
  }
}

test "text that files a portrait under another crown's number can't be read" {
  text = json.encode(won(:numbered(1), 3))
  expect json.try_decode<Keepsake>(text.replace(`"number":1`, `"number":2`)) is none
}
