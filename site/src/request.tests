import ./riverbank { spelled_crown }

test "a perch is spoiled by a bolder butterfly than the one that's wanted, and not by a shyer one" {
  wanted = spelled_crown("WPWGWPW")
  expect spoiled_perch(Riverbank.spelled("WPWBWPW", "WW"), wanted) == Perch.top
  expect spoiled_perch(Riverbank.spelled("WYWGWWW", "WW"), wanted) is none
}

test "an eye is never spoiled, since the next blink clears it" {
  expect spoiled_perch(Riverbank.spelled("BWWWWWO", "WW"), spelled_crown("WWWWWWW")) is none
}
