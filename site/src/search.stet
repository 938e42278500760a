// Finds the fewest blinks that lead to a crown, by trying every blink, breadth first.
import ./request { is_spoiled, spoiled_perch }
import ./riverbank {
  Crown, Riverbank, blinked, is_out_of_reach, is_route, is_same_ring, leads_to, played,
}
import ./scramble { perch_count }
import ./species { Species }

part proofs/search
part proofs/survey

// A riverbank that the search has reached, and the way there.
data Lead { bank: Riverbank, route: List<Size> }

// Returns none if no sequence of blinks leads to that crown.
pub fn shortest_route(start: Riverbank, wanted: Crown) -> List<Size>? {
  claim if result is some(route) { leads_to(start, route, wanted) }

  // It never gives up on a crown that can be made, and no route is shorter than the one it finds.
  claim every other: List<Size> {
    if leads_to(start, other, wanted) { result is some(route) and route.size <= other.size }
  } by {
    by_way_of(start, other, wanted, 0)
    prove is_fewest(start, wanted, fewest(start, wanted, other.size))
  }

  search(start, wanted)
}

fn search(start: Riverbank, wanted: Crown) -> List<Size>? {
  claim if result is some(route) { leads_to(start, route, wanted) }
  claim every blinks: Size {
    if is_fewest(start, wanted, blinks) { result is some(route) and route.size <= blinks }
  }

  if start.crown == wanted { return [] }
  var seen = Set.of([fingerprint(start)])
  var leads: List<Lead> = [Lead { bank: start, route: [] }]
  spec var depth = 0
  proof begins_on_course(start, wanted, leads, seen)
  while not leads.is_empty() {
    invariant are_leads(start, wanted, leads, depth)
    invariant is_on_course(start, wanted, leads, seen, depth)

    spec seen_before = seen
    var further = List<Lead>()
    for at, lead in leads {
      invariant are_leads(start, wanted, further, depth + 1)
      invariant keeps_new(further, seen, seen_before)
      invariant are_tried(leads[..at], wanted, seen)

      for leader in 0..lead.bank.flock.size {
        invariant are_leads(start, wanted, further, depth + 1)
        invariant keeps_new(further, seen, seen_before)
        invariant are_tried(leads[..at], wanted, seen)
        invariant is_tried(lead.bank, leader, wanted, seen)

        bank = lead.bank.blink(leader).after
        if bank.crown == wanted { return lead.route + [leader] }
        if spoiled_perch(bank, wanted) is none and seen.add(fingerprint(bank)) {
          further.push(Lead { bank, route: lead.route + [leader] })
        }
      }
    }

    proof stays_on_course(start, wanted, leads, seen_before, further, seen, depth)
    leads = further
    spec depth += 1
  }

  none
}

// A shortest route to each crown that blinks can make. That to the starting crown is empty.
pub fn shortest_routes(start: Riverbank) -> Map<Crown, List<Size>> {
  claim every crown, route in result { leads_to(start, route, crown) }
  claim every crown: Crown {
    every other: List<Size> {
      if leads_to(start, other, crown) {
        result.get(crown) is some(route) and route.size <= other.size
      }
    }
  } by {
    is_charted(start, result, crown, other)
  }

  survey(start)
}

// This is the same search, made for every crown at once, so it can skip nothing as spoiled.
fn survey(start: Riverbank) -> Map<Crown, List<Size>> {
  claim are_shortest(start, result)
  claim every crown: Crown {
    every blinks: Size {
      if is_fewest(start, crown, blinks) { result.has(crown) }
    }
  }

  var routes = Map<Crown, List<Size>>()
  routes[start.crown] = []
  var seen = Set.of([fingerprint(start)])
  var leads: List<Lead> = [Lead { bank: start, route: [] }]
  spec var depth = 0
  while not leads.is_empty() {
    // The routes so far are the shortest, and the leads are on the way to every other crown.
    invariant are_shortest(start, routes) and are_recorded(start, routes, leads, depth)
    invariant are_on_course(start, routes, leads, seen, depth)

    spec seen_before = seen
    spec routes_before = routes
    proof the_rest_are_further(start, routes, leads, seen, depth)
    var further = List<Lead>()
    for at, lead in leads {
      invariant keeps_new(further, seen, seen_before) and keeps_crowns(routes, routes_before)

      for leader in 0..lead.bank.flock.size {
        invariant are_shortest(start, routes) and are_recorded(start, routes, further, depth + 1)
        invariant are_followed(leads[..at], seen)
        invariant is_followed(lead.bank, leader, seen)

        bank = lead.bank.blink(leader).after
        if not routes.has(bank.crown) { routes[bank.crown] = lead.route + [leader] }
        if seen.add(fingerprint(bank)) { further.push(Lead { bank, route: lead.route + [leader] }) }
      }
    }

    proof all_stay_on_course(start, routes_before, leads, seen_before, routes, further, seen, depth)
    leads = further
    spec depth += 1
  }

  routes
}

// The flock is a circle, so riverbanks that differ only in how far it has turned offer the same
// blinks. They get the same fingerprint.
fn fingerprint(bank: Riverbank) -> Int {
  claim stands_for(result, bank)

  crown = with_digits(0, bank.crown)
  var least = Int.max_value()
  for turn in 0..bank.flock.size {
    invariant if turn == 0 { least == Int.max_value() } else { stands_for(least, bank) }

    least = min(least, with_digits(with_digits(crown, bank.flock[turn..]), bank.flock[..turn]))
  }

  least
}

const species_count = Species.all.size

// Appends a digit for each butterfly. An Int has room for 24, and no riverbank has more than 14.
fn with_digits(number: Int, butterflies: [Species]) -> Int {
  proved require number >= 0
  claim result >= 0
  claim every count: Size {
    last_digits(result, count + butterflies.size) == last_digits(number, count) + butterflies
  }

  var longer = number
  for at, butterfly in butterflies {
    invariant longer >= 0
    invariant every count: Size {
      last_digits(longer, count + at) == last_digits(number, count) + butterflies[..at]
    }

    longer = longer * species_count + Int(butterfly)
  }

  longer
}
