// The same crown, with its fliers in another order.
import random
import ./commissions { CrownId }
import ./design { Design }
import ./request { Request }
import ./riverbank { Flock, Riverbank }
import ./species { Species }
import ./wild { numbered }

// A portrait doesn't keep its crown's riverbank, so a numbered crown's is looked up.
pub fn design_of(id: CrownId) -> Design {
  match id {
    :numbered(number) => {
      request = numbered(number).request
      Design { start: request.start, wanted: request.wanted }
    }
    :studio(design) => design
  }
}

// Picks one of the other orders in which blinks can make the crown, each as likely as the next.
// Returns none if there isn't one.
pub fn shuffled(design: Design, seed: Int) -> Request? {
  var flocks = other_rings(design.start.flock), rng = random.new(seed)
  rng.shuffle(edit flocks)
  for flock in flocks {
    candidate = Design { ..design, start: Riverbank { ..design.start, flock } }
    if candidate.tested() is some(request) { return request }
  }

  none
}

// A ring that could begin from several fliers is always written the same way, so that coming to it
// again finds its blinks.
fn other_rings(flock: Flock) -> List<List<Species>> {
  var rings = List<List<Species>>(), seen = Set.of(turns(flock))
  for order in orders(flock) {
    if seen.has(order) { continue }
    rings.push(order)
    for turned in turns(order) { _ = seen.add(turned) }
  }

  rings
}

// The same ring, begun from each of its fliers.
fn turns(flock: [Species]) -> List<List<Species>> {
  List.filled_by(flock.size, turn => flock[turn..] + flock[..turn])
}

// Every order of these fliers in which the first stays first.
fn orders(flock: Flock) -> List<List<Species>> {
  var begun: List<List<Species>> = [[flock[0]]]
  for _ in 1..flock.size {
    var longer = List<List<Species>>()
    for order in begun {
      for kind in Species.all {
        if how_many(order, kind) < how_many(flock, kind) { longer.push(order + [kind]) }
      }
    }

    begun = longer
  }

  begun
}

fn how_many(fliers: [Species], kind: Species) -> Int { fliers.count(flier => flier == kind) }
