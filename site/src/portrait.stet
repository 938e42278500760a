// What the player earns by finishing a crown.
import json { Json }
import ./commissions { Commission, Light }
import ./game { Game }
import ./riverbank { Crown, leads_to }

// This is saved, so its form can't change. A studio crown's portrait has no number.
pub data Portrait { number: Int?, title: Text, light: Light, crown: Crown, blinks: Size, par: Size }
pub Portrait is Json

// A portrait is painted only of a turtle that's wearing the crown that was asked for.
pub fn Portrait.earned_by(game: Game, commission: Commission) -> Portrait? {
  claim (result is none) == (game.bank.crown != game.request.wanted)
  claim if result is some(portrait) {
    portrait.crown == game.request.wanted and portrait.blinks == game.blinks()
  }

  // It's filed under its own crown, and scores blinks that really make that crown.
  claim if result is some(portrait) {
    portrait.number == commission.id.number()
      and (portrait.title, portrait.light) == (commission.title, commission.light)
      and portrait.par == game.request.route.size
      and portrait.blinks == game.route.size
      and leads_to(game.request.start, game.route, portrait.crown)
  }

  if not game.is_won() { return none }
  Portrait {
    number: commission.id.number(),
    title: commission.title,
    light: commission.light,
    crown: game.bank.crown,
    blinks: game.blinks(),
    par: game.request.par(),
  }
}

pub const most_stars = 3

pub fn Portrait.stars(self) -> Int {
  claim 1 <= result <= 3
  claim (result == 3) == (@blinks <= @par) and (result == 1) == (@blinks > @par + 2)

  if @blinks <= @par { most_stars } else if @blinks <= @par + 2 { 2 } else { 1 }
}
