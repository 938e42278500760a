import codec
import sha256
import ./riverbank { spelled_crown }

// Links and albums name a crown only by its number, so these must never change. They're the crowns
// as they were first published. If this fails, mend the code and leave the table.
const published: List<(Int, Text, Light, Text, Text, Text, Size)> = [
  (13, "Sandbar Garland", :golden, "BYWYWYB", "GYGYBBB", "YGYBYGY", 5),
  (14, "Drifting Diadem", :morning, "OWYWYWO", "OPGGGP", "WPYGYPW", 4),
  (15, "Sleepy Bonnet", :night, "BWWYWWB", "YYYGGGG", "WYYGYYW", 5),
  (37, "Misty Garland", :night, "GYWYWYG", "BBOPPPO", "WPYGYPO", 3),
  (77, "Misty Garland", :dawn, "OWWWWWO", "GBGGBG", "WGWBWGW", 4),
  (1000, "Sleepy Diadem", :night, "PYWYWYP", "OBPPOGB", "BPYGYPO", 4),
  (1_000_000_000, "Drifting Halo", :night, "GWWYWWG", "YGBYBBB", "WGYBYGW", 5),
]

test "a number gives the crown that it always has" {
  (number, title, light, crown, flock, wanted, par) = each(published)
  commission = numbered(number)
  expect (commission.title, commission.light) == (title, light)
  expect commission.request.start == Riverbank.spelled(crown, flock)
  expect commission.request.wanted == spelled_crown(wanted) and commission.request.par() == par
}

fn letters(butterflies: [Species]) -> Text { butterflies.map(it => "{Char(it.letter)}").join("") }

// This notices a change that only touches a few crowns, such as one word of the titles.
test "the first hundred crowns are all as they were first published" {
  set_time_limit(120s)
  var listing = ""
  for number in 1..=100 {
    Commission { title, light, request, .. } = numbered(number)
    listing.add(
      "{title} {light.name} {letters(request.start.crown)} {letters(request.start.flock)}"
    )
    listing.add(" {letters(request.wanted)} {request.par()}\n")
  }

  for word in first_words + second_words { expect listing.contains(word) }
  expect codec.hex(sha256.sha256(listing))
    == "93d8ed1fcfa20981f920a2778afb12c744511fae775012dac648d7fa66149999"
}

test "a wild crown takes from three to six blinks, and its route leads to it" {
  set_time_limit(120s)
  for number in 13..=40 {
    request = wild_commission(number).request
    expect 3 <= request.par() <= 6
    expect request.start.after(request.route).crown == request.wanted
  }
}

test "a number always gives the same wild crown, and the next number another" {
  expect wild_commission(77) == wild_commission(77)
  expect wild_commission(77).request != wild_commission(78).request
}

test "the numbers run through the commissions, and then on into the wild" {
  expect numbered(1).title == "First Light" and numbered(12).title == "The Perfect Crown"
  for number in 1..=14 { expect numbered(number).id == :numbered(number) }
}
