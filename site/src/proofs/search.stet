// Why the search misses nothing, though it skips spoiled riverbanks and those that it has seen.
part of search

// Some route of at most this many blinks makes the crown.
spec fn can_make(bank: Riverbank, wanted: Crown, blinks: Int) -> Bool {
  decreases max(blinks, 0)

  if bank.crown == wanted { return blinks >= 0 }
  blinks > 0
    and any leader in 0..bank.flock.size { can_make(blinked(bank, leader), wanted, blinks - 1) }
}

spec fn is_fewest(start: Riverbank, wanted: Crown, blinks: Int) -> Bool {
  can_make(start, wanted, blinks) and not can_make(start, wanted, blinks - 1)
}

spec fn fewest(start: Riverbank, wanted: Crown, enough: Size) -> Size {
  require can_make(start, wanted, enough)
  claim result <= enough and is_fewest(start, wanted, result)

  if can_make(start, wanted, enough - 1) { fewest(start, wanted, enough - 1) } else { enough }
}

// What can be made after a route can be made before it, in that many more blinks.
proof fn by_way_of(start: Riverbank, route: [Size], wanted: Crown, blinks: Int) {
  require is_route(start, route), can_make(played(start, route), wanted, blinks)
  claim can_make(start, wanted, route.size + blinks)

  if route.size > 0 {
    by_way_of(start, route[..route.size - 1], wanted, blinks + 1)
  }
}

proof fn spoiled_cannot_make(bank: Riverbank, wanted: Crown, blinks: Int) {
  require is_spoiled(bank, wanted)
  decreases max(blinks, 0)
  claim not can_make(bank, wanted, blinks)

  if blinks > 0 {
    prove every leader in 0..bank.flock.size {
      not can_make(blinked(bank, leader), wanted, blinks - 1)
    } by {
      spoiled_cannot_make(blinked(bank, leader), wanted, blinks - 1)
    }
  }
}

spec fn place_after(bank: Riverbank, place: Int, turn: Int) -> Int {
  if place + turn < bank.flock.size { place + turn } else { place + turn - bank.flock.size }
}

// `turned` is `bank`, with its flock this many places further round.
spec fn is_turned_by(turned: Riverbank, bank: Riverbank, turn: Int) -> Bool {
  0 <= turn <= bank.flock.size
    and turned.crown == bank.crown
    and turned.flock.size == bank.flock.size
    and every place, flier in turned.flock { flier == bank.flock[place_after(bank, place, turn)] }
}

proof fn turned_blinks_alike(turned: Riverbank, bank: Riverbank, turn: Int, leader: Size) {
  require is_turned_by(turned, bank, turn), leader < bank.flock.size
  claim is_turned_by(blinked(turned, leader), blinked(bank, place_after(bank, leader, turn)), turn)
}

proof fn turning_gains_nothing(
  turned: Riverbank,
  bank: Riverbank,
  turn: Int,
  wanted: Crown,
  blinks: Int,
) {
  require is_turned_by(turned, bank, turn), not can_make(bank, wanted, blinks)
  decreases max(blinks, 0)
  claim not can_make(turned, wanted, blinks)

  if blinks > 0 {
    prove every leader in 0..turned.flock.size {
      not can_make(blinked(turned, leader), wanted, blinks - 1)
    } by {
      // The same two fliers come in on both riverbanks, so the two stay alike.
      turned_blinks_alike(turned, bank, turn, leader)
      same_blink = blinked(bank, place_after(bank, leader, turn))
      turning_gains_nothing(blinked(turned, leader), same_blink, turn, wanted, blinks - 1)
    }
  }
}

// The same blinks, made on a flock that hasn't been turned.
spec fn turned_back(route: [Size], bank: Riverbank, turn: Size) -> [Size] {
  require is_route(bank, route), turn <= bank.flock.size
  claim result.size == route.size and is_route(bank, result)

  last = route.last() else return []
  turned_back(route[..route.size - 1], bank, turn) + [Size(place_after(bank, last, turn))]
}

proof fn turned_plays_alike(turned: Riverbank, bank: Riverbank, turn: Size, route: [Size]) {
  require is_turned_by(turned, bank, turn), is_route(turned, route)
  claim is_turned_by(played(turned, route), played(bank, turned_back(route, bank, turn)), turn)

  if route.last() is some(last) {
    earlier = route[..route.size - 1]
    turned_plays_alike(turned, bank, turn, earlier)
    before = played(bank, turned_back(earlier, bank, turn))
    turned_blinks_alike(played(turned, earlier), before, turn, last)
  }
}

// So a ring has to be searched only once, whichever flier it's begun from.
pub proof fn same_ring_is_out_of_reach(turned: Riverbank, bank: Riverbank, wanted: Crown) {
  require turned.crown == bank.crown, is_same_ring(turned.flock, bank.flock)
  require is_out_of_reach(bank, wanted)
  claim is_out_of_reach(turned, wanted)

  prove every turn in 0..bank.flock.size {
    if turned.flock == bank.flock[turn..] + bank.flock[..turn] { is_out_of_reach(turned, wanted) }
  } by {
    if turned.flock == bank.flock[turn..] + bank.flock[..turn] {
      prove every route: List<Size> { not leads_to(turned, route, wanted) } by {
        if is_route(turned, route) { turned_plays_alike(turned, bank, turn, route) }
      }
    }
  }
}

// The butterflies that the last digits of a number stand for.
spec fn last_digits(number: Int, count: Int) -> [Species] {
  require number >= 0, count >= 0
  decreases count
  claim result.size == count

  if count == 0 { return [] }
  last_digits(number / species_count, count - 1) + [Species.all[number % species_count]]
}

// Reads a fingerprint back, given the size of the flock.
spec fn bank_of(print: Int, size: Size) -> Riverbank {
  require 2 <= size <= Size.max_items()

  digits = last_digits(max(print, 0), perch_count + size)
  Riverbank {
    crown: [digits[0], digits[1], digits[2], digits[3], digits[4], digits[5], digits[6]],
    flock: digits[perch_count..],
  }
}

spec fn spells(print: Int, bank: Riverbank, turn: Int) -> Bool {
  require 0 <= turn < bank.flock.size

  print >= 0
    and last_digits(print, perch_count + bank.flock.size)
      == bank.crown[..] + bank.flock[turn..] + bank.flock[..turn]
}

// A fingerprint loses nothing but how far the flock has turned.
spec fn stands_for(print: Int, bank: Riverbank) -> Bool {
  any turn in 0..bank.flock.size { spells(print, bank, turn) }
}

proof fn print_is_as_near(print: Int, bank: Riverbank, wanted: Crown, blinks: Int) {
  require stands_for(print, bank)

  spec read_back = bank_of(print, bank.flock.size)
  spec is_as_near = can_make(read_back, wanted, blinks) == can_make(bank, wanted, blinks)
  claim is_as_near

  prove every turn in 0..bank.flock.size {
    if spells(print, bank, turn) { is_as_near }
  } by {
    if not can_make(bank, wanted, blinks) {
      turning_gains_nothing(read_back, bank, turn, wanted, blinks)
    }

    // Turning loses nothing either, since the flock can be turned back.
    if not can_make(read_back, wanted, blinks) {
      turns_back(read_back, bank, turn)
      turning_gains_nothing(bank, read_back, bank.flock.size - turn, wanted, blinks)
    }
  }
}

proof fn turns_back(turned: Riverbank, bank: Riverbank, turn: Int) {
  require is_turned_by(turned, bank, turn)
  claim is_turned_by(bank, turned, bank.flock.size - turn)
}

// Each of these leads is where its route goes, in this many blinks, and isn't the crown yet.
spec fn are_leads(start: Riverbank, wanted: Crown, leads: [Lead], depth: Int) -> Bool {
  every lead in leads {
    is_route(start, lead.route)
      and lead.bank == played(start, lead.route)
      and lead.route.size == depth
      and lead.bank.crown != wanted
  }
}

// Some lead is within this many blinks of the crown, and nothing that has been seen is nearer.
spec fn is_nearest(
  leads: [Lead],
  seen: Set<Int>,
  start: Riverbank,
  wanted: Crown,
  blinks: Int,
) -> Bool {
  (any lead in leads { can_make(lead.bank, wanted, blinks) }) and every print in seen {
    not can_make(bank_of(print, start.flock.size), wanted, blinks - 1)
  }
}

// If the crown can be made at all, one of the leads is on a shortest way to it.
spec fn is_on_course(
  start: Riverbank,
  wanted: Crown,
  leads: [Lead],
  seen: Set<Int>,
  depth: Int,
) -> Bool {
  every blinks: Size {
    if is_fewest(start, wanted, blinks) { is_nearest(leads, seen, start, wanted, blinks - depth) }
  }
}

proof fn begins_on_course(start: Riverbank, wanted: Crown, leads: [Lead], seen: Set<Int>) {
  require leads.size == 1, leads[0].bank == start
  require every print in seen { stands_for(print, start) }
  claim is_on_course(start, wanted, leads, seen, 0)

  prove every blinks: Size {
    if is_fewest(start, wanted, blinks) { is_nearest(leads, seen, start, wanted, blinks) }
  } by {
    prove every print in seen {
      not can_make(bank_of(print, start.flock.size), wanted, blinks - 1)
    } by {
      print_is_as_near(print, start, wanted, blinks - 1)
    }
  }
}

spec fn is_dealt_with(bank: Riverbank, wanted: Crown, seen: Set<Int>) -> Bool {
  is_spoiled(bank, wanted) or any print in seen { stands_for(print, bank) }
}

// The first `count` blinks from this riverbank have been tried.
spec fn is_tried(bank: Riverbank, count: Int, wanted: Crown, seen: Set<Int>) -> Bool {
  require count <= bank.flock.size

  every leader in 0..count { is_dealt_with(blinked(bank, leader), wanted, seen) }
}

spec fn are_tried(leads: [Lead], wanted: Crown, seen: Set<Int>) -> Bool {
  every lead in leads { is_tried(lead.bank, lead.bank.flock.size, wanted, seen) }
}

// Whatever has been seen for the first time has become a lead.
spec fn keeps_new(further: [Lead], seen: Set<Int>, seen_before: Set<Int>) -> Bool {
  every print in seen {
    seen_before.has(print) or any lead in further { stands_for(print, lead.bank) }
  }
}

// Trying every blink from every lead keeps the search on course.
proof fn stays_on_course(
  start: Riverbank,
  wanted: Crown,
  leads: [Lead],
  seen_before: Set<Int>,
  further: [Lead],
  seen: Set<Int>,
  depth: Int,
) {
  require are_leads(start, wanted, leads, depth), are_leads(start, wanted, further, depth + 1)
  require is_on_course(start, wanted, leads, seen_before, depth)
  require are_tried(leads, wanted, seen), keeps_new(further, seen, seen_before)
  claim is_on_course(start, wanted, further, seen, depth + 1)

  size = start.flock.size
  prove every blinks: Size {
    if is_fewest(start, wanted, blinks) {
      is_nearest(further, seen, start, wanted, blinks - depth - 1)
    }
  } by {
    left = blinks - depth - 1
    has_good_lead = any next in further { can_make(next.bank, wanted, left) }
    prove is_nearest(leads, seen_before, start, wanted, left + 1)

    // A fingerprint that's this near is a new one, so it has a lead. None is nearer, or the route
    // to its lead would beat the fewest blinks.
    prove every print in seen {
      not can_make(bank_of(print, size), wanted, left - 1)
        and if can_make(bank_of(print, size), wanted, left) { has_good_lead }
    } by {
      spare_blink(bank_of(print, size), wanted, left - 1)
      if further.first_where(next => stands_for(print, next.bank)) is some(next) {
        // A lead is just as near as its fingerprint.
        print_is_as_near(print, next.bank, wanted, left)
        print_is_as_near(print, next.bank, wanted, left - 1)
        if can_make(next.bank, wanted, left - 1) { by_way_of(start, next.route, wanted, left - 1) }
      }
    }

    // There is such a fingerprint, since the best blink from the best lead has been tried.
    if leads.first_where(lead => can_make(lead.bank, wanted, left + 1)) is some(lead) {
      best_blink_is_seen(lead.bank, wanted, seen, left)
    }
  }
}

proof fn best_blink_is_seen(bank: Riverbank, wanted: Crown, seen: Set<Int>, left: Int) {
  require bank.crown != wanted, can_make(bank, wanted, left + 1)
  require is_tried(bank, bank.flock.size, wanted, seen)

  spec is_seen = any print in seen { can_make(bank_of(print, bank.flock.size), wanted, left) }
  claim is_seen

  prove every leader in 0..bank.flock.size {
    if can_make(blinked(bank, leader), wanted, left) { is_seen }
  } by {
    next = blinked(bank, leader)
    if is_spoiled(next, wanted) { spoiled_cannot_make(next, wanted, left) }
    prove every print in seen {
      if stands_for(print, next) { is_seen }
    } by {
      print_is_as_near(print, next, wanted, left)
    }
  }
}

proof fn spare_blink(bank: Riverbank, wanted: Crown, blinks: Int) {
  decreases max(blinks, 0)
  claim if can_make(bank, wanted, blinks) { can_make(bank, wanted, blinks + 1) }

  if blinks > 0 {
    prove every leader in 0..bank.flock.size {
      if can_make(blinked(bank, leader), wanted, blinks - 1) {
        can_make(blinked(bank, leader), wanted, blinks)
      }
    } by {
      spare_blink(blinked(bank, leader), wanted, blinks - 1)
    }
  }
}
