import ./commissions { commissions }
import ./riverbank { spelled_crown }

test "no commission can be made in fewer blinks than its par" {
  set_time_limit(120s)
  for commission in commissions() {
    request = commission.request
    expect shortest_route(request.start, request.wanted)?.size == request.par()
  }
}

test "a crown that's already there takes no blinks" {
  bank = Riverbank.spelled("YWWWWWP", "GBOW")
  expect shortest_route(bank, bank.crown) == some([])
}

test "a lone Morpho can never climb, though no perch is spoiled" {
  expect shortest_route(Riverbank.spelled("WWWWWWW", "BGOW"), spelled_crown("WWWBWWW")) is none
}

test "a wrong blink can leave the last crown further away than its par of seven" {
  request = commissions()[11].request
  expect shortest_route(request.start.after([2]), request.wanted)?.size == 8
  expect shortest_route(request.start.after([1, 2]), request.wanted)?.size == 9
}

// Tries every route of just this length, with no shortcuts.
fn is_reached_in(blinks: Int, bank: Riverbank, wanted: Crown) -> Bool {
  if blinks == 0 { return bank.crown == wanted }
  for leader in 0..bank.flock.size {
    if is_reached_in(blinks - 1, bank.blink(leader).after, wanted) { return true }
  }

  false
}

type Place = Size where it < 4

test "the search finds whatever three blinks can make, and nothing shorter does" (
  crown: Crown,
  flock: [Species; 4],
  route: [Place; 3],
) {
  start = Riverbank { crown, flock: flock[..] }
  wanted = start.after(route.map(place => Size(place))).crown
  found = shortest_route(start, wanted) else panic("no route was found")
  expect found.size <= 3
  for blinks in 0..found.size { expect not is_reached_in(blinks, start, wanted) }
}
