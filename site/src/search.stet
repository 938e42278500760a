// Finds the fewest blinks that lead to a crown, by trying every blink, breadth first.
import ./request { spoiled_perch }
import ./riverbank { Crown, Riverbank }
import ./species { Species }

// A riverbank that the search has reached, and the way there.
data Lead { bank: Riverbank, route: List<Size> }

// Returns none if no sequence of blinks leads to that crown.
pub fn shortest_route(start: Riverbank, wanted: Crown) -> List<Size>? {
  claim if result is some(route) {
    start.can_follow(route) and start.after(route).crown == wanted
  }

  route = try search(start, wanted)
  is_sound = start.can_follow(route) and start.after(route).crown == wanted
  if not is_sound { panic("the search found a route that leads somewhere else") }
  route
}

fn search(start: Riverbank, wanted: Crown) -> List<Size>? {
  if start.crown == wanted { return [] }
  var seen = Set.of([fingerprint(start)])
  var leads: List<Lead> = [Lead { bank: start, route: [] }]
  while not leads.is_empty() {
    var further = List<Lead>()
    for lead in leads {
      for leader in 0..lead.bank.flock.size {
        bank = lead.bank.blink(leader).after
        if bank.crown == wanted { return lead.route + [leader] }
        if spoiled_perch(bank, wanted) is none and seen.add(fingerprint(bank)) {
          further.push(Lead { bank, route: lead.route + [leader] })
        }
      }
    }

    leads = further
  }

  none
}

// The flock is a circle, so riverbanks that differ only in how far it has turned offer the same
// blinks. They get the same fingerprint.
fn fingerprint(bank: Riverbank) -> Int {
  crown = with_digits(0, bank.crown)
  var least = Int.max_value()
  for turn in 0..bank.flock.size {
    least = min(least, with_digits(with_digits(crown, bank.flock[turn..]), bank.flock[..turn]))
  }

  least
}

const species_count = Species.all.size

// Appends a digit for each butterfly. An Int has room for 24, and no riverbank has more than 14.
fn with_digits(number: Int, butterflies: [Species]) -> Int {
  var longer = number
  for butterfly in butterflies { longer = longer * species_count + Int(butterfly) }
  longer
}
