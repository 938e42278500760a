// Where every butterfly is between blinks, and what a blink does to them.
import json { Json }
import ./scramble { Seats, Visit, is_chain, is_truthful, perch_count, seats_after, settle, settled }
import ./species { Perch, Species }

// The butterfly on each perch, in the order of `Perch`. Between blinks, every perch has just one.
pub type Crown = [Species; perch_count]

// The fliers, in the order in which they pass the turtle's nose. The first follows the last.
pub type Flock = List<Species> where it.size >= 2

// One is the other, begun from any of its fliers.
pub spec fn is_same_ring(one: [Species], other: [Species]) -> Bool {
  any turn in 0..other.size { one == other[turn..] + other[..turn] }
}

pub data Riverbank { crown: Crown, flock: Flock }
pub Riverbank is Json

// What a blink set off, and how it left the riverbank. Each of the two fliers starts a chain.
pub data Blink { first_chain: List<Visit>, second_chain: List<Visit>, after: Riverbank }

pub fn Riverbank.sitter(self, perch: Perch) -> Species { @crown[Int(perch)] }

// The place in the flock that's just behind this one.
pub fn Riverbank.behind(self, place: Size) -> Size {
  claim if place < @flock.size { result == (place + 1) % @flock.size }

  if place < @flock.size - 1 { place + 1 } else { 0 }
}

// How many of this kind there are, perched or flying.
pub spec fn Riverbank.census(self, kind: Species) -> Int {
  @crown.count(sitter => sitter == kind) + @flock.count(flier => flier == kind)
}

// No butterfly has come, gone or changed its kind.
pub spec fn has_same_butterflies(later: Riverbank, earlier: Riverbank) -> Bool {
  later.flock.size == earlier.flock.size
    and every kind: Species { later.census(kind) == earlier.census(kind) }
}

// Above the eyes, no perch has gone to a shyer butterfly.
pub spec fn is_as_bold(later: Riverbank, earlier: Riverbank) -> Bool {
  every perch: Perch {
    perch.is_eye() or later.sitter(perch).boldness >= earlier.sitter(perch).boldness
  }
}

// The crown once its drinkers have left, and these two fliers have come in, one after the other.
pub spec fn crown_after(crown: Crown, first: Species, second: Species) -> Crown {
  halfway = settled(with_eyes_open(crown), first, first.favorite_eye())
  seats = settled(halfway, second, second.favorite_eye())
  [some(a), some(b), some(c), some(d), some(e), some(f), some(g)] = seats else return crown
  [a, b, c, d, e, f, g]
}

// What the rules say that a blink leaves. `Riverbank.blink` is proved to agree.
pub spec fn blinked(bank: Riverbank, leader: Size) -> Riverbank {
  require leader < bank.flock.size
  claim result.flock.size == bank.flock.size
  claim is_as_bold(result, bank)

  follower = bank.behind(leader)
  Riverbank {
    crown: crown_after(bank.crown, bank.flock[leader], bank.flock[follower]),
    flock: bank.flock
      .with_item_at(leader, bank.sitter(:left_eye))
      .with_item_at(follower, bank.sitter(:right_eye)),
  }
}

// Blinks while the closest fliers are the one at `leader` and the one behind it. They swap places
// with the drinkers at the eyes, and then scramble for perches, the leader first.
pub fn Riverbank.blink(self, leader: Size) -> Blink {
  require leader < @flock.size
  spec opened = with_eyes_open(@crown)
  spec halfway = seats_after(opened, result.first_chain)
  claim never panics
  claim terminates
  claim result.after == blinked(self, leader)
  claim has_same_butterflies(result.after, self)
  claim is_as_bold(result.after, self)
  claim is_chain(result.first_chain, @flock[leader]) and is_truthful(opened, result.first_chain)
  claim is_chain(result.second_chain, @flock[@behind(leader)])
    and is_truthful(halfway, result.second_chain)
  claim every at, sitter in result.after.crown {
    seats_after(halfway, result.second_chain)[at] == sitter
  }

  claim result.after.flock[leader] == @sitter(:left_eye)
  claim result.after.flock[@behind(leader)] == @sitter(:right_eye)
  claim every place, flier in @flock {
    place == leader or place == @behind(leader) or result.after.flock[place] == flier
  }

  var seats = with_eyes_open(@crown)
  first_chain = settle(edit seats, @flock[leader])
  second_chain = settle(edit seats, @flock[@behind(leader)])
  after = Riverbank { crown: filled(seats), flock: @flock_with_drinkers(leader) }
  Blink { first_chain, second_chain, after }
}

fn Riverbank.flock_with_drinkers(self, leader: Size) -> Flock {
  require leader < @flock.size
  claim result.size == @flock.size
  claim result[leader] == @sitter(:left_eye) and result[@behind(leader)] == @sitter(:right_eye)
  claim every place, flier in @flock {
    place == leader or place == @behind(leader) or result[place] == flier
  }

  claim every kind: Species {
    result.count(flier => flier == kind)
        + Int(@flock[leader] == kind)
        + Int(@flock[@behind(leader)] == kind)
      == @flock.count(flier => flier == kind)
        + Int(@sitter(:left_eye) == kind)
        + Int(@sitter(:right_eye) == kind)
  }

  var flock = @flock
  flock[leader] = @sitter(:left_eye)
  flock[@behind(leader)] = @sitter(:right_eye)
  flock
}

fn with_eyes_open(crown: Crown) -> Seats {
  claim every kind: Species {
    result.count(seat => seat == kind) + Int(crown[0] == kind) + Int(crown[6] == kind)
      == crown.count(sitter => sitter == kind)
  }

  [none, crown[1], crown[2], crown[3], crown[4], crown[5], none]
}

fn filled(seats: Seats) -> Crown {
  proved require seats.count(seat => seat is none) == 0
  claim every at, seat in seats { seat == result[at] }
  claim every kind: Species {
    result.count(sitter => sitter == kind) == seats.count(seat => seat == kind)
  }

  var crown: Crown = [:white; perch_count]
  for at, seat in seats {
    crown[at] = seat else panic("two fliers always fill two openings")
  }

  crown
}

// A blink is known by its leader's place, so a route is a list of those.
pub spec fn is_route(start: Riverbank, route: [Size]) -> Bool {
  every leader in route { leader < start.flock.size }
}

pub fn Riverbank.can_follow(self, route: [Size]) -> Bool {
  claim result == is_route(self, route)

  route.all(leader => leader < @flock.size)
}

// Where a route leads: its last blink is made on the riverbank that all the others leave.
pub spec fn played(start: Riverbank, route: [Size]) -> Riverbank {
  require is_route(start, route)
  claim result.flock.size == start.flock.size
  claim is_as_bold(result, start)

  last = route.last() else return start
  blinked(played(start, route[..route.size - 1]), last)
}

pub spec fn leads_to(start: Riverbank, route: [Size], crown: Crown) -> Bool {
  is_route(start, route) and played(start, route).crown == crown
}

pub spec fn is_out_of_reach(start: Riverbank, crown: Crown) -> Bool {
  every route: List<Size> { not leads_to(start, route, crown) }
}

// This many blinks can make the crown, and no fewer can.
pub spec fn is_blinks_away(start: Riverbank, crown: Crown, blinks: Int) -> Bool {
  (any route: List<Size> { leads_to(start, route, crown) and route.size == blinks })
    and every route: List<Size> {
      if leads_to(start, route, crown) { route.size >= blinks }
    }
}

// A route is its first blink, and then the rest.
pub proof fn first_blink_then_rest(start: Riverbank, route: [Size]) {
  require route.size > 0, is_route(start, route)
  claim played(start, route) == played(blinked(start, route[0]), route[1..])

  if route.size > 1 { first_blink_then_rest(start, route[..route.size - 1]) }
}

// The riverbank after each blink of the route in turn.
pub fn Riverbank.after(self, route: [Size]) -> Riverbank {
  require @can_follow(route)
  claim never panics except ["deep recursion"]
  claim terminates
  claim result == played(self, route)
  claim has_same_butterflies(result, self)
  claim is_as_bold(result, self)

  last = route.last() else return copy self
  @after(route[..route.size - 1]).blink(last).after
}

// Reads a riverbank that's written as a letter for each butterfly, such as "YWWWWWO" and "BGOP".
pub fn Riverbank.spelled(crown: Str, flock: Str) -> Riverbank {
  Riverbank {
    crown: spelled_crown(crown),
    flock: read_butterflies(flock) else panic("no species has that letter"),
  }
}

pub fn spelled_crown(letters: Str) -> Crown {
  read_crown(letters) else panic("a crown is seven species' letters")
}

pub fn spelling(butterflies: [Species]) -> Text {
  butterflies.map(kind => "{Char(kind.letter)}").join("")
}

pub spec fn is_spelled(butterflies: [Species], letters: Str) -> Bool {
  butterflies.size == letters.size and every at, kind in butterflies { kind.letter == letters[at] }
}

pub fn read_crown(letters: Str) -> Crown? {
  [a, b, c, d, e, f, g] = try read_butterflies(letters) else return none
  [a, b, c, d, e, f, g]
}

pub fn read_butterflies(letters: Str) -> List<Species>? {
  claim if result is some(butterflies) { is_spelled(butterflies, letters) }
  claim (result is not none) == every letter in letters.bytes {
    any kind: Species { kind.letter == letter }
  }

  var butterflies = List<Species>()
  for letter in letters.bytes {
    butterflies.push(try Species.all.first_where(kind => kind.letter == letter))
  }

  butterflies
}
