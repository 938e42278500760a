// Whether a crown can still be made, and how.
import ./game { Game }
import ./request { is_spoiled_at, spoiled_perch }
import ./riverbank {
  blinked, first_blink_then_rest, is_blinks_away, is_out_of_reach, is_route, leads_to,
}
import ./search { shortest_route }
import ./species { Perch }

pub type Outlook = won | open(next_leader: Size, blinks_left: Size) | spoiled(Perch) | stuck

pub fn Outlook.of(game: Game) -> Outlook {
  spec bank = game.bank
  spec crown = game.request.wanted
  claim (result is :won) == (bank.crown == crown)
  claim if result is :spoiled(perch) { is_spoiled_at(bank, crown, perch) }

  // The player is told to give up as soon as no blinks can make the crown, and never before.
  claim result.is_hopeless() == is_out_of_reach(bank, crown)

  // A hint gives the true distance, and its blink brings the crown one blink nearer.
  claim if result is :open(leader, blinks_left) {
    is_blinks_away(bank, crown, blinks_left)
      and leader < bank.flock.size
      and is_blinks_away(blinked(bank, leader), crown, blinks_left - 1)
  }

  wanted = game.request.wanted
  if spoiled_perch(game.bank, wanted) is some(perch) { return :spoiled(perch) }
  route = shortest_route(game.bank, wanted) else return :stuck
  next_leader = route.first() else return :won
  prove not leads_to(game.bank, [], wanted)
  proof first_blink_then_rest(game.bank, route)

  // A shorter way on from the hint's blink would be a shorter way from here.
  prove every rest: List<Size> {
    if rest.size < route.size - 1 { not leads_to(blinked(game.bank, next_leader), rest, wanted) }
  } by {
    prove not leads_to(game.bank, [next_leader] + rest, wanted)
    if is_route(game.bank, rest) { first_blink_then_rest(game.bank, [next_leader] + rest) }
  }

  :open(next_leader, route.size)
}

pub fn Outlook.is_hopeless(self) -> Bool { self is :spoiled(_) | :stuck }
