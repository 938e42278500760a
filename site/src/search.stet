// Finds the fewest blinks that lead to a crown, by trying every blink, breadth first.
import ./request { spoiled_perch }
import ./riverbank { Crown, Riverbank }
import ./species { Species }

// A riverbank that the search has reached, and the way there.
data Lead { bank: Riverbank, route: List<Size> }

// Returns none if no sequence of blinks leads to that crown.
pub fn shortest_route(start: Riverbank, wanted: Crown) -> List<Size>? {
  claim if result is some(route) {
    start.can_follow(route) and start.after(route).crown == wanted
  }

  route = try search(start, wanted)
  is_sound = start.can_follow(route) and start.after(route).crown == wanted
  if not is_sound { panic("the search found a route that leads somewhere else") }
  route
}

fn search(start: Riverbank, wanted: Crown) -> List<Size>? {
  if start.crown == wanted { return [] }
  var seen = Set.of([fingerprint(start)])
  var leads: List<Lead> = [Lead { bank: start, route: [] }]
  while not leads.is_empty() {
    var further = List<Lead>()
    for lead in leads {
      for leader in 0..lead.bank.flock.size {
        bank = lead.bank.blink(leader).after
        if bank.crown == wanted { return lead.route + [leader] }
        if spoiled_perch(bank, wanted) is none and seen.add(fingerprint(bank)) {
          further.push(Lead { bank, route: lead.route + [leader] })
        }
      }
    }

    leads = further
  }

  none
}

// The flock is a circle, so riverbanks that differ only in how far it has turned offer the same
// blinks. They get the same fingerprint.
fn fingerprint(bank: Riverbank) -> List<Species> {
  size = bank.flock.size
  twice = bank.flock + bank.flock
  var first = 0
  for turn in 1..size {
    if comes_before(twice[turn..turn + size], twice[first..first + size]) { first = turn }
  }

  bank.crown[..] + twice[first..first + size]
}

fn comes_before(these: [Species], those: [Species]) -> Bool {
  for at, kind in these {
    if kind != those[at] { return kind.boldness < those[at].boldness }
  }

  false
}
