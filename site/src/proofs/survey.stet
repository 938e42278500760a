// Why the survey misses nothing. Until it has found a crown, it's on course for that crown just as
// the search would be.
part of search

// Each route makes its crown, and fewer blinks can't.
spec fn are_shortest(start: Riverbank, routes: Map<Crown, List<Size>>) -> Bool {
  every crown, route in routes {
    leads_to(start, route, crown) and not can_make(start, crown, route.size - 1)
  }
}

// Each of these leads is where its route goes, in this many blinks, and its crown has been found.
spec fn are_recorded(
  start: Riverbank,
  routes: Map<Crown, List<Size>>,
  leads: [Lead],
  depth: Int,
) -> Bool {
  every lead in leads {
    is_route(start, lead.route)
      and lead.bank == played(start, lead.route)
      and lead.route.size == depth
      and routes.has(lead.bank.crown)
  }
}

spec fn are_on_course(
  start: Riverbank,
  routes: Map<Crown, List<Size>>,
  leads: [Lead],
  seen: Set<Int>,
  depth: Int,
) -> Bool {
  every crown: Crown {
    routes.has(crown) or is_on_course(start, crown, leads, seen, depth)
  }
}

spec fn keeps_crowns(routes: Map<Crown, List<Size>>, before: Map<Crown, List<Size>>) -> Bool {
  every crown: Crown {
    if before.has(crown) { routes.has(crown) }
  }
}

// The first `count` blinks from this riverbank lead to ones that have been seen.
spec fn is_followed(bank: Riverbank, count: Int, seen: Set<Int>) -> Bool {
  require count <= bank.flock.size

  every leader in 0..count {
    any print in seen { stands_for(print, blinked(bank, leader)) }
  }
}

spec fn are_followed(leads: [Lead], seen: Set<Int>) -> Bool {
  every lead in leads { is_followed(lead.bank, lead.bank.flock.size, seen) }
}

// A crown that hasn't been found takes more blinks than the leads have had.
proof fn the_rest_are_further(
  start: Riverbank,
  routes: Map<Crown, List<Size>>,
  leads: [Lead],
  seen: Set<Int>,
  depth: Int,
) {
  require leads.size > 0, are_recorded(start, routes, leads, depth)
  require are_on_course(start, routes, leads, seen, depth)
  claim every crown: Crown { routes.has(crown) or not can_make(start, crown, depth) }

  prove every crown: Crown {
    if can_make(start, crown, depth) { routes.has(crown) }
  } by {
    prove is_fewest(start, crown, fewest(start, crown, leads[0].route.size))
  }
}

proof fn all_stay_on_course(
  start: Riverbank,
  routes_before: Map<Crown, List<Size>>,
  leads: [Lead],
  seen_before: Set<Int>,
  routes: Map<Crown, List<Size>>,
  further: [Lead],
  seen: Set<Int>,
  depth: Int,
) {
  require are_recorded(start, routes_before, leads, depth)
  require are_recorded(start, routes, further, depth + 1)
  require are_on_course(start, routes_before, leads, seen_before, depth)
  require are_followed(leads, seen), keeps_new(further, seen, seen_before)
  require keeps_crowns(routes, routes_before)
  claim are_on_course(start, routes, further, seen, depth + 1)

  prove every crown: Crown {
    if not routes.has(crown) { is_on_course(start, crown, further, seen, depth + 1) }
  } by {
    stays_on_course(start, crown, leads, seen_before, further, seen, depth)
  }
}

// Whatever a route makes is in a finished survey, with a route that's no longer.
proof fn is_charted(start: Riverbank, routes: Map<Crown, List<Size>>, crown: Crown, other: [Size]) {
  require are_shortest(start, routes), leads_to(start, other, crown)
  require every blinks: Size {
    if is_fewest(start, crown, blinks) { routes.has(crown) }
  }

  claim routes.get(crown) is some(route) and route.size <= other.size

  by_way_of(start, other, crown, 0)
  prove is_fewest(start, crown, fewest(start, crown, other.size))
  if routes.get(crown) is some(route) and route.size > other.size {
    by_way_of(start, other, crown, route.size - 1 - other.size)
  }
}
