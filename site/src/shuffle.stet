// The same crown, with its fliers in another order.
import random
import ./commissions { CrownId }
import ./design { Design }
import ./request { Request }
import ./riverbank { Flock, Riverbank, is_blinks_away, is_out_of_reach, is_same_ring }
import ./search { same_ring_is_out_of_reach }
import ./species { Species }
import ./wild { numbered }

part proofs/shuffle

// A portrait doesn't keep its crown's riverbank, so a numbered crown's is looked up.
pub fn design_of(id: CrownId) -> Design {
  match id {
    :numbered(number) => {
      request = numbered(number).request
      Design { start: request.start, wanted: request.wanted }
    }
    :studio(design) => design
  }
}

// These are the same fliers, and the first is still first.
spec fn is_order_of(order: [Species], flock: Flock) -> Bool {
  order.size == flock.size and order[0] == flock[0] and every kind: Species {
    order.count(it => it == kind) == flock.count(it => it == kind)
  }
}

spec fn is_other_order(order: [Species], flock: Flock) -> Bool {
  is_order_of(order, flock) and not is_same_ring(order, flock)
}

// Picks one of the other orders in which blinks can make the crown, each as likely as the next.
// Returns none if there isn't one.
pub fn shuffled(design: Design, seed: Int) -> Request? {
  // Only the order of the fliers changes, and the par is the new order's own.
  claim if result is some(request) {
    (request.start.crown, request.wanted) == (design.start.crown, design.wanted)
      and is_other_order(request.start.flock, design.start.flock)
      and is_blinks_away(request.start, request.wanted, request.par())
  }

  // It's never the crown that was shuffled, so it can't be saved over that one.
  claim if result is some(request) { request.start != design.start }

  // The player is never told that there's no other order while one could make the crown.
  claim if result is none and design.wanted != design.start.crown {
    every bank: Riverbank {
      if bank.crown == design.start.crown and is_other_order(bank.flock, design.start.flock) {
        is_out_of_reach(bank, design.wanted)
      }
    }
  }

  var flocks = other_rings(design.start.flock), rng = random.new(seed)
  rng.shuffle(edit flocks)
  proof is_its_own_ring(design.start.flock)
  for at, flock in flocks {
    invariant every tried in flocks[..at] { is_ruled_out(design, tried) }

    candidate = Design { ..design, start: Riverbank { ..design.start, flock } }
    if candidate.tested() is some(request) { return request }
    proof one_search_rules_out_a_ring(design, candidate.start)
  }

  none
}

// A ring that could begin from several fliers is always written the same way, so that coming to it
// again finds its blinks.
fn other_rings(flock: Flock) -> List<List<Species>> {
  claim every ring in result { is_other_order(ring, flock) }
  claim every order: List<Species> {
    if is_other_order(order, flock) {
      any ring in result { is_same_ring(order, ring) }
    }
  }

  var rings = List<List<Species>>(), seen = Set<List<Species>>()
  add_turns(edit seen, flock)
  all = orders(flock)
  for at, order in all {
    // What has been seen is just the flock and the rings so far, each begun from any flier.
    invariant every ring in rings { is_other_order(ring, flock) }
    invariant every done in all[..at] { seen.has(done) }
    invariant every other: List<Species> {
      seen.has(other)
        == (is_same_ring(other, flock) or any ring in rings { is_same_ring(other, ring) })
    }

    if seen.has(order) { continue }
    rings.push(order)
    proof is_its_own_ring(order)
    add_turns(edit seen, order)
  }

  rings
}

// Adds this ring, begun from each of its fliers.
fn add_turns(edit seen: Set<List<Species>>, ring: [Species]) {
  claim every order: List<Species> {
    seen.has(order) == ((old seen).has(order) or is_same_ring(order, ring))
  }

  for turn in 0..ring.size {
    invariant every order: List<Species> {
      seen.has(order)
        == ((old seen).has(order) or any done in 0..turn { order == ring[done..] + ring[..done] })
    }

    _ = seen.add(ring[turn..] + ring[..turn])
  }
}

// Every order of these fliers in which the first stays first.
fn orders(flock: Flock) -> List<List<Species>> {
  claim every order: List<Species> { result.has(order) == is_order_of(order, flock) }

  found = beginnings(flock, flock.size)
  prove every order: List<Species> { found.has(order) == is_order_of(order, flock) } by {
    kinds_add_up(order)
    kinds_add_up(flock)
  }

  found
}

// This many fliers could be the start of such an order.
spec fn is_beginning(begun: [Species], flock: Flock, length: Size) -> Bool {
  begun.size == length and begun.first() == flock[0] and every kind: Species {
    begun.count(it => it == kind) <= flock.count(it => it == kind)
  }
}

fn beginnings(flock: Flock, length: Size) -> List<List<Species>> {
  require length >= 1
  claim every begun: List<Species> { result.has(begun) == is_beginning(begun, flock, length) }

  if length == 1 { return [[flock[0]]] }
  shorter = beginnings(flock, length - 1)
  var found = List<List<Species>>()
  for at, begun in shorter {
    invariant every longer in found { is_beginning(longer, flock, length) }
    invariant every done in shorter[..at] {
      every kind: Species {
        if how_many(done, kind) < how_many(flock, kind) { found.has(done + [kind]) }
      }
    }

    for kind in Species.all {
      if how_many(begun, kind) < how_many(flock, kind) { found.push(begun + [kind]) }
    }
  }

  prove every longer: List<Species> {
    if is_beginning(longer, flock, length) { found.has(longer) }
  } by {
    if is_beginning(longer, flock, length) {
      prove longer == longer[..length - 1] + [longer[length - 1]]
      prove is_beginning(longer[..length - 1], flock, length - 1)
    }
  }

  found
}

fn how_many(fliers: [Species], kind: Species) -> Int { fliers.count(flier => flier == kind) }
