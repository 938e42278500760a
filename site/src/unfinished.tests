import ./commissions { commissions }
import ./game { Game }

test "a crown that's finished, or back at its start, takes no room" {
  first_light = commissions()[0]
  var unfinished = Unfinished {}
  unfinished.keep(1, Game.after(first_light.request, [0]).route_to_keep())
  expect unfinished.routes.size == 1
  unfinished.keep(1, Game.after(first_light.request, each<List<Size>>([], [0, 3])).route_to_keep())
  expect unfinished == Unfinished {}
}

test "saved blinks that the flock has no place for start the crown afresh" {
  first_light = commissions()[0]
  var unfinished = Unfinished {}
  unfinished.routes[1] = [0, 6]
  expect Game.resumed(first_light.request, unfinished.route(1)) == Game(first_light.request)
}
