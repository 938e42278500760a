// What the page says about the game.
import ./album { Portrait }
import ./riverbank { Blink, Crown }

pub fn colors(crown: Crown) -> Text { crown.map(sitter => sitter.color_name).join(", ") }

// Says where each butterfly that moved has ended up, as in "Morpho takes the left eye, Malachite
// the top and White the right eye."
pub fn report(blink: Blink) -> Text {
  visits = blink.first_chain + blink.second_chain
  var landings = visits.filter(visit => visit.outcome is not :turned_away(_))

  // The first flier may have lost its eye to the second.
  if landings[0].perch == landings[1].perch { _ = landings.remove(0) }

  var sentence = ""
  for at, landing in landings {
    joint = if at == 0 { "" } else if at == landings.size - 1 { " and " } else { ", " }
    verb = if at == 0 { " takes" } else { "" }
    sentence.add("{joint}{landing.visitor.title}{verb} the {landing.perch.title}")
  }

  sentence + "."
}

pub fn verdict(portrait: Portrait) -> Text {
  blinks = portrait.blinks.with_noun("blink", "blinks")
  if portrait.blinks <= portrait.par { return "Crowned in {blinks}. It can't be done in fewer." }
  "Crowned in {blinks}. It can be done in {portrait.par}."
}
