// A crown that the player is asked for.
import ./riverbank { Crown, Riverbank, leads_to }
import ./species { Perch }

pub type Request {
  pub readonly start: Riverbank,
  pub readonly route: List<Size>,
  pub readonly wanted: Crown,
}
  // Every requested crown comes from a sequence of blinks that has been played.
  claim leads_to(@start, @route, @wanted)

// Plays the route, and asks for whatever crown comes of it. There's no other way to make a request.
pub fn Request.new(take start: Riverbank, take route: List<Size>) -> Request {
  require start.can_follow(route)
  claim result.start == old start and result.route == old route

  wanted = start.after(route).crown
  Request { start, route, wanted }
}

// How many blinks the page itself needed.
pub fn Request.par(self) -> Size { @route.size }

pub spec fn is_spoiled_at(bank: Riverbank, wanted: Crown, perch: Perch) -> Bool {
  perch is not :left_eye | :right_eye
    and bank.crown[Int(perch)].boldness > wanted[Int(perch)].boldness
}

pub spec fn is_spoiled(bank: Riverbank, wanted: Crown) -> Bool {
  any perch: Perch { is_spoiled_at(bank, wanted, perch) }
}

// A perch above the eyes whose butterfly is bolder than the one that's wanted there.
pub fn spoiled_perch(bank: Riverbank, wanted: Crown) -> Perch? {
  claim match result {
    some(perch) => is_spoiled_at(bank, wanted, perch)
    none => not is_spoiled(bank, wanted)
  }

  Perch.all.first_where(
    perch => not perch.is_eye() and bank.sitter(perch).boldness > wanted[Int(perch)].boldness
  )
}

// Nobody is told to give up on a spoiled perch while the crown could still be made.
pub proof fn spoiled_is_hopeless(bank: Riverbank, wanted: Crown, route: [Size]) {
  require bank.can_follow(route)
  claim if spoiled_perch(bank, wanted) is not none { bank.after(route).crown != wanted }
}
