// What the page says about the game.
import ./design { Design }
import ./game { Game }
import ./portrait { Portrait }
import ./riverbank { Blink, Crown, Riverbank }
import ./species { Perch }

pub fn colors(crown: Crown) -> Text { crown.map(sitter => sitter.color_name).join(", ") }

// Says where each butterfly that moved has ended up, as in "Morpho takes the left eye, Malachite
// the top and White the right eye."
pub fn report(blink: Blink) -> Text {
  visits = blink.first_chain + blink.second_chain
  var landings = visits.filter(visit => visit.outcome is not :turned_away(_))

  // The first flier may have lost its eye to the second.
  if landings[0].perch == landings[1].perch { _ = landings.remove(0) }

  var sentence = ""
  for at, landing in landings {
    joint = if at == 0 { "" } else if at == landings.size - 1 { " and " } else { ", " }
    verb = if at == 0 { " takes" } else { "" }
    sentence.add("{joint}{landing.visitor.title}{verb} the {landing.perch.title}")
  }

  sentence + "."
}

pub fn verdict(portrait: Portrait) -> Text {
  blinks = portrait.blinks.with_noun("blink", "blinks")
  if portrait.blinks <= portrait.par { return "Crowned in {blinks}. It can't be done in fewer." }
  "Crowned in {blinks}. It can be done in {portrait.par}."
}

// The flier at this place and the one behind it.
fn pair(bank: Riverbank, leader: Size) -> Text {
  (ahead, behind) = (bank.flock[leader], bank.flock[bank.behind(leader)])
  if ahead == behind { "pair of {ahead.title}s" } else { "{ahead.title} and {behind.title}" }
}

pub fn closest(bank: Riverbank, leader: Size) -> Text {
  "The flock is holding still, with the {pair(bank, leader)} closest."
}

pub fn hint(bank: Riverbank, leader: Size, blinks_left: Size) -> Text {
  distance = blinks_left.with_noun("blink", "blinks")
  "Blink for the starred {pair(bank, leader)}. The crown is {distance} away."
}

pub fn spoiled(game: Game, perch: Perch) -> Text {
  sitter = game.bank.sitter(perch).title
  wanted = game.request.wanted[Int(perch)].title
  "The {sitter} on the {perch.title} will never give way to a {wanted}. Undo, and try another pair."
}

pub const searching = "Looking for the best pair…"

pub const stuck = "No blinks can make the crown from here. Undo, and try another pair."

pub const invitation = "Blink, and the drinkers fly off as the two glowing fliers come in."

pub const shuffling = "Looking for another order…"

pub const no_other_order = "No other order can make this crown."

pub const unsaved = "Your changes couldn't be saved on this device."

pub const malformed = "That link is malformed. It needs seven color letters for each crown, and three to seven for the flock."

// Why the studio wouldn't list this crown.
pub fn unlisted(design: Design) -> Str {
  if design.wanted == design.start.crown {
    "That link asks for the starting crown, which leaves nothing to make."
  } else {
    "That link asks for a crown that can't be made from its riverbank."
  }
}

pub fn listed(shown: Size, total: Size) -> Text {
  if total == 0 {
    return "No crown can be made from this riverbank. Try other butterflies."
  }

  crowns = total.with_noun("crown", "crowns")
  if shown == total { return crowns }
  if shown == 0 { "No crown matches, out of {total}." } else { "{shown} of {crowns}" }
}
