// The numbered crowns that the player has begun, and can come back to.
import json { Json }

// The blinks made so far, by the crown's number.
pub data Unfinished { routes: Map<Int, List<Size>> = Map() }
pub Unfinished is Json

pub fn Unfinished.route(self, number: Int) -> List<Size> { @routes.get(number) else [] }

pub fn Unfinished.keep(edit self, number: Int, route: [Size]) {
  claim @route(number) == route
  claim every other: Int {
    other == number or @routes.get(other) == (old @routes).get(other)
  }

  if route.is_empty() { _ = @routes.swap_remove(number) } else { @routes[number] = route }
}
