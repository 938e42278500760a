import ./riverbank { spelled_crown }

// These were worked out by a separate program.
const crowns: List<Text> = [
  "BYWYWYO", "BYWGWYW", "WWYBYWW", "WPWYWPW", "YYOYOYY", "WGYBYGW",
  "WPYPYPW", "YPOYOPY", "WYOBOYW", "WPOGOPW", "PGPBPGP", "PGOBOGP",
]

test "each route leads to the crown that it was designed for" {
  expect commissions().map(it => it.request.wanted) == crowns.map(letters => spelled_crown(letters))
}

test "the commissions never get shorter" {
  expect commissions().map(it => it.request.par()) == [1, 1, 2, 3, 3, 4, 4, 5, 5, 6, 6, 7]
}
