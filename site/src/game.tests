import ./commissions { commissions }

test "playing a commission's route wins it at the last blink, and no sooner" {
  for commission in commissions() {
    var game = Game(commission.request)
    for leader in commission.request.route { expect game.blink(leader) is not none }
    expect game.is_won() and game.blinks() == commission.request.par()
    expect game.blink(0) is none
  }
}

test "undo goes back one blink at a time, and stops at the start" {
  request = commissions()[3].request
  var game = Game(request)
  _ = game.blink(5)
  _ = game.blink(0)
  game.undo()
  expect game.bank == request.start.after([5]) and game.blinks() == 1
  game.undo()
  game.undo()
  expect game.bank == request.start and game.blinks() == 0
}

test "saved blinks that the flock has no place for start the crown afresh" {
  request = commissions()[0].request
  expect Game.resumed(request, [0, 6]) == Game(request)
}
