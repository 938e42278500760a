// The studio's list: the crowns that can be made from a riverbank.
import ./request { Request }
import ./riverbank { Crown, Riverbank, is_blinks_away, is_out_of_reach }
import ./scramble { perch_count }
import ./search { shortest_routes }
import ./species { Species }

pub fn catalog(start: Riverbank) -> List<Request> {
  // It has just the other crowns that can be made, and each par is the fewest blinks.
  claim every crown: Crown {
    result.any(listed => listed.wanted == crown)
      == (crown != start.crown and not is_out_of_reach(start, crown))
  }

  claim every listed in result {
    listed.start == start and is_blinks_away(start, listed.wanted, listed.par())
  }

  // Each is there once, and in its place.
  claim every later in 0..result.size {
    every earlier in 0..later { result[earlier].wanted != result[later].wanted }
  }

  claim every at in 1..result.size { rank(result[at - 1]) <= rank(result[at]) }

  var requests = List<Request>()
  for crown, route in shortest_routes(start) {
    if crown != start.crown { requests.push(Request(start, route)) }
  }

  requests.sorted_by(rank)
}

// Lowest par comes first. Ties go perch by perch from the left eye, shyer species first.
fn rank(request: Request) -> (Size, List<Int>) {
  (request.par(), request.wanted.map(sitter => sitter.boldness))
}

// What the player has narrowed the list to. A part that's none allows anything.
pub data Filter {
  par: Size? = none,
  is_symmetrical: Bool = false,
  sitters: [Species?; perch_count] = [none; perch_count],
}

pub fn Filter.allows(self, request: Request) -> Bool {
  spec crown = request.wanted
  claim result
    == ((@par is none or @par == request.route.size)
      and (not @is_symmetrical or (crown[0], crown[1], crown[2]) == (crown[6], crown[5], crown[4]))
      and every at, sitter in @sitters { sitter is none or sitter == crown[at] })

  if @par is some(par) and par != request.par() { return false }
  for at, sitter in request.wanted {
    if @is_symmetrical and sitter != request.wanted[perch_count - 1 - at] { return false }
    if @sitters[at] is some(chosen) and chosen != sitter { return false }
  }

  true
}
