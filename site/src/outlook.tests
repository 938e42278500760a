import ./commissions { commissions }

test "following the hints makes every commission in par" {
  for commission in commissions() {
    var game = Game(commission.request)
    while Outlook.of(game) is :open(leader, blinks_left) {
      expect game.blinks() + blinks_left == commission.request.par()
      _ = game.blink(leader)
    }

    expect game.is_won() and Outlook.of(game) == :won
  }
}

test "the Macaw is stuck once the only Malachite has climbed, though no perch is spoiled" {
  var game = Game(commissions()[8].request)
  for leader in [0, 0] { _ = game.blink(leader) }
  expect not Outlook.of(game).is_hopeless()
  _ = game.blink(5)
  expect Outlook.of(game) == :stuck
}
