// The crowns that the player has begun, and can come back to.
import json { Json }
import ./commissions { Commission }
import ./game { Game }
import ./riverbank { is_route }

// The blinks made so far, by the crown's number.
pub data Unfinished { routes: Map<Int, List<Size>> = Map() }
pub Unfinished is Json

fn Unfinished.route(self, number: Int) -> List<Size> { @routes.get(number) else [] }

// Coming back to this crown would bring up this game, or a fresh one if it has been won.
pub fn Unfinished.agrees_with(self, number: Int, game: Game) -> Bool {
  if game.is_won() { @route(number).is_empty() } else { @route(number) == game.route }
}

pub fn Unfinished.keep(edit self, number: Int, game: Game) {
  claim @agrees_with(number, game)
  claim if game.bank.crown != game.request.wanted { @route(number) == game.route }
  claim every other: Int {
    other == number or @routes.get(other) == (old @routes).get(other)
  }

  if game.is_won() or game.route.is_empty() {
    _ = @routes.swap_remove(number)
  } else {
    @routes[number] = game.route
  }
}

// Saved text can be edited by hand, so blinks that can't be played count as none.
pub fn Unfinished.resume(self, commission: Commission) -> Game {
  spec kept = @route(commission.number)
  claim result.request == commission.request
  claim if is_route(commission.request.start, kept) {
    result.route == kept
  } else {
    result.route.is_empty()
  }

  route = @route(commission.number)
  if not commission.request.start.can_follow(route) { return Game(commission.request) }
  Game.after(commission.request, route)
}
