// How a butterfly finds a perch, and what becomes of those that it bumps on the way.
import ./species { Perch, Species, favorite_count }

pub const perch_count = 7

// Who is on each perch in the middle of a scramble. A perch has room for just one.
pub type Seats = [Species?; perch_count]

pub type Outcome = lands | bumps(sitter: Species) | turned_away(sitter: Species)

// One butterfly's try at one perch.
pub type Visit {
  pub readonly visitor: Species,
  pub readonly perch: Perch,
  pub readonly outcome: Outcome,
}
  // A butterfly displaces only a shyer one, and a shyer one never keeps it out.
  claim match @outcome {
    :lands => true
    :bumps(sitter) => sitter.boldness < @visitor.boldness
    :turned_away(sitter) => sitter.boldness >= @visitor.boldness
  }

// The butterfly that is still in the air after this visit.
pub fn Visit.loser(self) -> Species? {
  match @outcome {
    :lands => none
    :bumps(sitter) => sitter
    :turned_away(_) => @visitor
  }
}

// Whoever loses a perch goes next, to its next favorite. If it has none left, it takes an opening.
pub spec fn follows(next: Visit, previous: Visit) -> Bool {
  loser = previous.loser() else return false
  next.visitor == loser and match loser.favorite_after(previous.perch) {
    some(favorite) => next.perch == favorite
    none => next.outcome is :lands
  }
}

// These visits are one whole chain, from the flier's first try to the landing that ends it.
pub spec fn is_chain(visits: [Visit], flier: Species) -> Bool {
  visits.size > 0
    and visits[0].visitor == flier
    and visits[0].perch == flier.favorite_eye()
    and visits[visits.size - 1].outcome is :lands
    and every i in 1..visits.size { follows(visits[i], visits[i - 1]) }
}

// The seats once these visits are over.
pub spec fn seats_after(seats: [Species?], visits: [Visit]) -> [Species?] {
  require seats.size == perch_count
  claim result.size == perch_count

  last = visits.last() else return seats
  before = seats_after(seats, visits[..visits.size - 1])
  if last.outcome is :turned_away(_) { return before }
  before.with_item_at(Int(last.perch), last.visitor)
}

// Each of these visits found on its perch the butterfly that was really there.
pub spec fn is_truthful(seats: [Species?], visits: [Visit]) -> Bool {
  require seats.size == perch_count

  last = visits.last() else return true
  earlier = visits[..visits.size - 1]
  found = seats_after(seats, earlier)[Int(last.perch)]
  is_truthful(seats, earlier) and match last.outcome {
    :lands => found is none
    :bumps(sitter) | :turned_away(sitter) => found == sitter
  }
}

// The rule of the scramble, in full: the seats once this seeker, and all that it bumps, have
// landed. `favorite` is the perch that it tries next, or none if it has run out.
pub spec fn settled(seats: [Species?], seeker: Species, favorite: Perch?) -> [Species?] {
  require seats.size == perch_count
  decreases (seeker.boldness, favorites_left(seeker, favorite))
  claim result.size == perch_count
  claim every at in 1..perch_count - 1 {
    (result[at]?.boldness else 0) >= (seats[at]?.boldness else 0)
  }

  open_eye: Perch = if seats[Int(Perch.left_eye)] is none { :left_eye } else { :right_eye }
  perch = favorite else return seats.with_item_at(Int(open_eye), seeker)
  taken = seats.with_item_at(Int(perch), seeker)
  sitter = seats[Int(perch)] else return taken
  if sitter.boldness < seeker.boldness {
    settled(taken, sitter, sitter.favorite_after(perch))
  } else {
    settled(seats, seeker, seeker.favorite_after(perch))
  }
}

spec fn favorites_left(seeker: Species, favorite: Perch?) -> Int {
  perch = favorite else return 0
  favorite_count - (seeker.favorites().find(perch) else -1)
}

pub spec fn boldness_on(seats: Seats, perch: Perch) -> Int { seats[Int(perch)]?.boldness else 0 }

fn try_perch(edit seats: Seats, visitor: Species, perch: Perch) -> Visit {
  outcome: Outcome = match seats[Int(perch)] {
    none => :lands
    some(sitter) if sitter.boldness < visitor.boldness => :bumps(sitter)
    some(sitter) => :turned_away(sitter)
  }

  if outcome is not :turned_away(_) { seats[Int(perch)] = visitor }
  Visit { visitor, perch, outcome }
}

fn opening(seats: Seats) -> Perch {
  if seats[Int(Perch.left_eye)] is none { :left_eye } else { :right_eye }
}

// A seeker's search ends, since it runs out of favorites, or hands the search on to a shyer one.
spec fn tries_left(seats: Seats, seeker: Species, perch: Perch) -> Int {
  if seats[Int(perch)] is none { return 0 }
  favorite_count - (seeker.favorites().find(perch) else favorite_count)
}

// Brings a flier in, and returns every visit that it sets off. One of the eyes has to be open.
pub fn settle(edit seats: Seats, flier: Species) -> List<Visit> {
  proved require seats[Int(Perch.left_eye)] is none or seats[Int(Perch.right_eye)] is none
  claim terminates
  claim seats[..] == settled(old seats, flier, flier.favorite_eye())
  claim is_chain(result, flier)
  claim is_truthful(old seats, result)
  claim seats[..] == seats_after(old seats, result)
  claim every place: Perch { boldness_on(seats, place) >= boldness_on(old seats, place) }
  claim seats.count(seat => seat is none) == (old seats).count(seat => seat is none) - 1
  claim every kind: Species {
    seats.count(seat => seat == kind)
      == (old seats).count(seat => seat == kind) + Int(flier == kind)
  }

  var visits = List<Visit>(), seeker = flier, perch = flier.favorite_eye()
  loop {
    decreases (seeker.boldness, tries_left(seats, seeker, perch))
    invariant seats[Int(Perch.left_eye)] is none or seats[Int(Perch.right_eye)] is none
    invariant seeker.favorites().has(perch) or seats[Int(perch)] is none
    invariant settled(seats, seeker, perch) == settled(old seats, flier, flier.favorite_eye())

    // The visits so far are a true record.
    invariant is_truthful(old seats, visits)
    invariant seats[..] == seats_after(old seats, visits)

    // They're a chain that leads up to this seeker and this perch.
    invariant every i in 1..visits.size { follows(visits[i], visits[i - 1]) }
    invariant match visits.last() {
      none => seeker == flier and perch == flier.favorite_eye()
      some(last) => visits[0].visitor == flier
        and visits[0].perch == flier.favorite_eye()
        and last.loser() == seeker
        and match seeker.favorite_after(last.perch) {
          some(favorite) => perch == favorite
          none => seats[Int(perch)] is none
        }
    }

    // Every butterfly but the seeker is on a perch.
    invariant seats.count(seat => seat is none) == (old seats).count(seat => seat is none)
    invariant every kind: Species {
      seats.count(seat => seat == kind) + Int(seeker == kind)
        == (old seats).count(seat => seat == kind) + Int(flier == kind)
    }

    visit = try_perch(edit seats, seeker, perch)
    visits.push(visit)
    seeker = visit.loser() else return visits
    perch = seeker.favorite_after(perch) else opening(seats)
  }
}
