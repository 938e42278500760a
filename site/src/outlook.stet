// Whether a crown can still be made, and how.
import ./game { Game }
import ./request { spoiled_perch }
import ./search { shortest_route }
import ./species { Perch }

pub type Outlook = won | open(next_leader: Size, blinks_left: Size) | spoiled(Perch) | stuck

pub fn Outlook.of(game: Game) -> Outlook {
  wanted = game.request.wanted
  if spoiled_perch(game.bank, wanted) is some(perch) { return :spoiled(perch) }
  route = shortest_route(game.bank, wanted) else return :stuck
  next_leader = route.first() else return :won
  :open(next_leader, route.size)
}

pub fn Outlook.is_hopeless(self) -> Bool { self is :spoiled(_) | :stuck }
