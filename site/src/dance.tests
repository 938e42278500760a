type Turn = Size where it < 80

fn spots(dance: Dance, time: F64) -> List<Text> {
  dance.tracks.map(track => "{track.species.name} {track.pose_at(time).transform()}").sorted()
}

test "a dance starts where the butterflies were, and leaves them where the rules say" (
  crown: [Species; perch_count],
  fliers: [Species; 8],
  turn: Turn,
) {
  size = each(3..=8)
  bank = Riverbank { crown, flock: fliers[..size] }
  orbit = Orbit { size, turn: 0.0 }.advanced(F64(turn) / 10.0)
  dance = choreograph(bank, orbit)
  expect spots(dance, 0.0) == spots(resting(bank, orbit), 0.0)
  expect spots(dance, dance.length())
    == spots(resting(bank.blink(orbit.leader()).after, orbit), 0.0)

  // Nobody is on two flights at once.
  for track in dance.tracks {
    for at in 1..track.flights.size { expect track.flights[at - 1].end <= track.flights[at].start }
  }

  // As each visitor arrives, nobody shares a perch.
  for arrival in dance.arrivals {
    for perch in Perch.all {
      expect dance.tracks.count(track => track.pose_at(arrival.time) == perch_pose(perch)) <= 1
    }
  }

  // The visits are seen in the order that they happened.
  for at in 1..dance.arrivals.size { expect dance.arrivals[at - 1].time < dance.arrivals[at].time }
}

test "the lids shut, and are open again before the first flier lands" {
  expect [0.0, 0.2, 0.5, 3.0].map(time => lids_at(time)) == [0.0, 1.0, 0.0, 0.0]
}

test "frame after frame, each arrival is heard just once" {
  dance = choreograph(Riverbank.spelled("WWWWWWW", "BGWWW"), Orbit { size: 5 })
  times = [0.0, dance.arrivals[0].time, 1.5, 1.6, dance.length()]
  var heard = List<Arrival>()
  for at in 1..times.size {
    heard.extend(dance.arrivals_between(times[at - 1], times[at]))
  }

  expect heard == dance.arrivals
}
