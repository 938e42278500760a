// The seats just after a blink, with these five above the eyes from left to right.
fn open_eyed(above: [Species; 5]) -> Seats {
  [none, above[0], above[1], above[2], above[3], above[4], none]
}

fn described(visits: [Visit]) -> List<Text> {
  visits.map(visit => {
    verb = match visit.outcome {
      :lands => "lands on"
      :bumps(sitter) => "bumps {sitter.name} off"
      :turned_away(sitter) => "yields to {sitter.name} on"
    }

    "{visit.visitor.name} {verb} {visit.perch.name}"
  })
}

test "a flier lands on its favorite eye when that is open" {
  var seats = open_eyed([:white; 5])
  expect described(settle(edit seats, :julia)) == ["julia lands on right_eye"]
  expect described(settle(edit seats, :sulphur)) == ["sulphur lands on left_eye"]
}

test "a bumped butterfly goes on from the perch that it lost, and not from its first choice" {
  var seats = open_eyed([:white, :julia, :sulphur, :malachite, :white])
  _ = settle(edit seats, :malachite)
  expect described(settle(edit seats, :morpho)) == [
    "morpho bumps malachite off left_eye",
    "malachite bumps sulphur off top",
    "sulphur yields to malachite on right_crest",
    "sulphur bumps white off right_brow",
    "white yields to malachite on right_crest",
    "white yields to malachite on top",
    "white yields to julia on left_crest",
    "white yields to white on left_brow",
    "white lands on right_eye",
  ]
  expect seats == [:morpho, :white, :julia, :malachite, :malachite, :sulphur, :white]
}

test "a butterfly can't bump one of its own kind" {
  var seats = open_eyed([:white; 5])
  _ = settle(edit seats, :morpho)
  expect described(settle(edit seats, :morpho))[..2]
    == ["morpho yields to morpho on left_eye", "morpho bumps white off top"]
}

test "a Malachite that's kept from the top and the brows tries the left crest before the right" {
  var seats = open_eyed([:julia, :white, :julia, :white, :julia])
  _ = settle(edit seats, :morpho)
  expect described(settle(edit seats, :malachite))[4] == "malachite bumps white off left_crest"
}

test "a butterfly that no perch will have takes the other eye" {
  var seats = open_eyed([:sulphur; 5])
  _ = settle(edit seats, :julia)
  _ = settle(edit seats, :white)
  expect seats == [:white, :sulphur, :sulphur, :sulphur, :sulphur, :sulphur, :julia]
}
