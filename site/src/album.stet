// The portraits that the player has earned.
import json { Json }
import ./commissions { Commission, Light }
import ./game { Game }
import ./riverbank { Crown, leads_to }

// A studio crown's portrait has no number.
pub data Portrait { number: Int?, title: Text, light: Light, crown: Crown, blinks: Size, par: Size }
pub Portrait is Json

// A portrait is painted only of a turtle that's wearing the crown that was asked for.
pub fn Portrait.earned_by(game: Game, commission: Commission) -> Portrait? {
  claim (result is none) == (game.bank.crown != game.request.wanted)
  claim if result is some(portrait) {
    portrait.crown == game.request.wanted and portrait.blinks == game.blinks()
  }

  // It's filed under its own crown, and scores blinks that really make that crown.
  claim if result is some(portrait) {
    portrait.number == commission.id.number()
      and (portrait.title, portrait.light) == (commission.title, commission.light)
      and portrait.par == game.request.route.size
      and portrait.blinks == game.route.size
      and leads_to(game.request.start, game.route, portrait.crown)
  }

  if not game.is_won() { return none }
  Portrait {
    number: commission.id.number(),
    title: commission.title,
    light: commission.light,
    crown: game.bank.crown,
    blinks: game.blinks(),
    par: game.request.par(),
  }
}

pub const most_stars = 3

pub fn Portrait.stars(self) -> Int {
  claim 1 <= result <= 3
  claim (result == 3) == (@blinks <= @par) and (result == 1) == (@blinks > @par + 2)

  if @blinks <= @par { most_stars } else if @blinks <= @par + 2 { 2 } else { 1 }
}

// Each numbered crown's best portrait, by the crown's number.
pub data Album { portraits: Map<Int, Portrait> = Map() }
pub Album is Json

// A portrait goes in under its own number. A studio crown's has none, and has no place here.
pub fn Album.add(edit self, portrait: Portrait) {
  proved require portrait.number is not none
  claim portrait.number is some(number) and @has_as_good(number, portrait.blinks)

  // Playing a crown again never costs the player a portrait or a better score.
  claim every other, earlier in old @portraits { @has_as_good(other, earlier.blinks) }

  // Only this crown's place changes, and it holds this portrait or the one that it had.
  claim every other: Int {
    @portraits.get(other) == (old @portraits).get(other)
      or (portrait.number == other and @portraits.get(other) == portrait)
  }

  @keep_best(portrait.number else panic("a numbered crown's portrait has its number"), portrait)
}

fn Album.keep_best(edit self, number: Int, take portrait: Portrait) {
  if @portraits.get(number) is some(best) and best.blinks <= portrait.blinks { return }
  @portraits[number] = portrait
}

// This album has a portrait of that crown, with a score that's at least as good.
spec fn Album.has_as_good(self, number: Int, blinks: Size) -> Bool {
  @portraits.get(number) is some(kept) and kept.blinks <= blinks
}

spec fn Album.is_filed_by_number(self) -> Bool {
  every number, portrait in @portraits { portrait.number == number }
}

pub fn Album.joined(self, other: Album) -> Album {
  claim every number, own in @portraits { result.has_as_good(number, own.blinks) }
  claim every number, added in other.portraits { result.has_as_good(number, added.blinks) }

  // It makes up no portrait or score.
  claim every number: Int {
    result.portraits.get(number) == @portraits.get(number)
      or result.portraits.get(number) == other.portraits.get(number)
  }

  // Each portrait stays under its own number.
  claim if @is_filed_by_number() and other.is_filed_by_number() { result.is_filed_by_number() }

  var both = self
  for number, portrait in other.portraits { both.keep_best(number, portrait) }
  both
}

pub fn Album.stars(self) -> Int { @portraits.values().sum(portrait => portrait.stars()) }

// The first crown that has no portrait yet, counting from this one.
pub fn Album.first_missing(self, from: Int) -> Int {
  claim result >= from and not @portraits.has(result)
  claim every skipped in from..result { @portraits.has(skipped) }

  var number = from
  while @portraits.has(number) { number += 1 }
  number
}
