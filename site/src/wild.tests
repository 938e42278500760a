test "a wild crown takes from three to six blinks, and its route leads to it" {
  set_time_limit(120s)
  for number in 13..=40 {
    request = wild_commission(number).request
    expect 3 <= request.par() <= 6
    expect request.start.after(request.route).crown == request.wanted
  }
}

test "a number always gives the same wild crown, and the next number another" {
  expect wild_commission(77) == wild_commission(77)
  expect wild_commission(77).request != wild_commission(78).request
}

test "the numbers run through the commissions, and then on into the wild" {
  expect numbered(1).title == "First Light" and numbered(12).title == "The Perfect Crown"
  for number in 1..=14 { expect numbered(number).number == number }
}
