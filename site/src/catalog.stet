// The studio's list: the crowns that can be made from a riverbank.
import ./request { Request }
import ./riverbank { Crown, Riverbank, is_blinks_away, is_out_of_reach }
import ./scramble { perch_count }
import ./search { shortest_routes }
import ./species { Species }

pub fn catalog(start: Riverbank) -> List<Request> {
  claim lists_other_crowns(result, start)
  claim has_no_repeats(result)
  claim every at in 1..result.size { not comes_before(result[at], result[at - 1]) }

  in_order(other_crowns(start))
}

// These are just the other crowns that can be made, and each par is the fewest blinks.
spec fn lists_other_crowns(requests: [Request], start: Riverbank) -> Bool {
  (every listed in requests {
    listed.start == start
      and listed.wanted != start.crown
      and is_blinks_away(start, listed.wanted, listed.par())
  })
    and every crown: Crown {
      crown == start.crown
        or is_out_of_reach(start, crown)
        or any listed in requests { listed.wanted == crown }
    }
}

spec fn has_no_repeats(requests: [Request]) -> Bool {
  every later in 0..requests.size {
    every earlier in 0..later { requests[earlier].wanted != requests[later].wanted }
  }
}

fn other_crowns(start: Riverbank) -> List<Request> {
  claim lists_other_crowns(result, start)
  claim has_no_repeats(result)

  var requests = List<Request>()
  routes = shortest_routes(start)
  for crown, route in routes {
    invariant has_no_repeats(requests)
    invariant every listed in requests {
      listed.start == start
        and listed.wanted != start.crown
        and routes.get(listed.wanted) == listed.route
        and not _rest.has(listed.wanted)
    }

    invariant every done, _ in routes {
      _rest.has(done) or done == start.crown or any listed in requests { listed.wanted == done }
    }

    if crown != start.crown { requests.push(Request(start, route)) }
  }

  requests
}

fn in_order(requests: [Request]) -> List<Request> {
  claim is_permutation(result, requests)
  claim if has_no_repeats(requests) { has_no_repeats(result) }
  claim every at in 1..result.size { not comes_before(result[at], result[at - 1]) }

  sorted = requests.sorted_by(request => rank(request))
  prove every at in 1..sorted.size { not comes_before(sorted[at], sorted[at - 1]) } by {
    rank_keeps_order(sorted[at], sorted[at - 1])
  }

  sorted
}

// Lowest par comes first. Ties go perch by perch from the left eye, shyer species first.
spec fn comes_before(one: Request, other: Request) -> Bool {
  if one.route.size != other.route.size { return one.route.size < other.route.size }
  any at in 0..perch_count {
    one.wanted[at].boldness < other.wanted[at].boldness
      and every earlier in 0..at { one.wanted[earlier] == other.wanted[earlier] }
  }
}

// The second number has a digit for each perch's boldness.
fn rank(request: Request) -> (Size, Int) {
  var digits = 0
  for at in 0..perch_count { digits = digits * 10 + request.wanted[at].boldness }
  (request.par(), digits)
}

proof fn rank_keeps_order(one: Request, other: Request) {
  claim if comes_before(one, other) { rank(one) < rank(other) }
}

// What the player has narrowed the list to. A part that's none allows anything.
pub data Filter {
  par: Size? = none,
  is_symmetrical: Bool = false,
  sitters: [Species?; perch_count] = [none; perch_count],
}

pub fn Filter.allows(self, request: Request) -> Bool {
  spec crown = request.wanted
  claim result
    == ((@par is none or @par == request.route.size)
      and (not @is_symmetrical or (crown[0], crown[1], crown[2]) == (crown[6], crown[5], crown[4]))
      and every at, sitter in @sitters { sitter is none or sitter == crown[at] })

  if @par is some(par) and par != request.par() { return false }
  for at, sitter in request.wanted {
    if @is_symmetrical and sitter != request.wanted[perch_count - 1 - at] { return false }
    if @sitters[at] is some(chosen) and chosen != sitter { return false }
  }

  true
}
