// Why a shuffle misses no order of the flock.
part of shuffle

// This ring leaves nothing to make, whichever flier it's begun from.
spec fn is_ruled_out(design: Design, ring: [Species]) -> Bool {
  design.wanted == design.start.crown or every bank: Riverbank {
    if bank.crown == design.start.crown and is_same_ring(bank.flock, ring) {
      is_out_of_reach(bank, design.wanted)
    }
  }
}

proof fn one_search_rules_out_a_ring(design: Design, searched: Riverbank) {
  require searched.crown == design.start.crown
  require design.wanted == searched.crown or is_out_of_reach(searched, design.wanted)
  claim is_ruled_out(design, searched.flock)

  if design.wanted != searched.crown {
    prove every bank: Riverbank {
      if bank.crown == searched.crown and is_same_ring(bank.flock, searched.flock) {
        is_out_of_reach(bank, design.wanted)
      }
    } by {
      if bank.crown == searched.crown and is_same_ring(bank.flock, searched.flock) {
        same_ring_is_out_of_reach(bank, searched, design.wanted)
      }
    }
  }
}

proof fn is_its_own_ring(flock: [Species]) {
  require flock.size > 0
  claim is_same_ring(flock, flock)
}

// So an order that's as long as the flock, and has too many of no kind, has too few of none.
proof fn kinds_add_up(fliers: [Species]) {
  claim Species.all.sum(kind => fliers.count(it => it == kind)) == fliers.size

  if fliers.size > 0 { kinds_add_up(fliers[..fliers.size - 1]) }
}
