test "fliers that like different eyes just change places with the drinkers" {
  bank = Riverbank.spelled("YWWWWWP", "GBOW")
  expect bank.blink(1).after == Riverbank.spelled("BWWWWWO", "GYPW")
}

test "when both fliers like the same eye, the shyer one climbs" {
  bank = Riverbank.spelled("YWWWWWP", "GBOW")
  expect bank.blink(0).after == Riverbank.spelled("BWWGWWW", "YPOW")
}

test "the last flier pairs with the first" {
  bank = Riverbank.spelled("YWWWWWW", "PBGO")
  expect bank.blink(3).after == Riverbank.spelled("WWWWWPO", "WBGY")
}

test "a flock of two comes in whole" {
  bank = Riverbank.spelled("YWWWWWP", "OO")
  expect bank.blink(1).after == Riverbank.spelled("WWWWOWO", "PY")
}

test "a route is played from first to last" {
  bank = Riverbank.spelled("YWWWWWP", "GBOW")
  expect bank.after([0, 1]) == Riverbank.spelled("WWWGWPO", "YBWW")
  expect bank.after([]) == bank
}

test "the crown doesn't depend on which of the two fliers is ahead" (
  crown: Crown,
  a: Species,
  b: Species,
) {
  bank = Riverbank { crown, flock: [a, b] }
  expect bank.blink(0).after.crown == bank.blink(1).after.crown
}
