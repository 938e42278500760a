// The turtle's nostrils are drawn here.
const nose = Pose { x: 0.0, y: 56.0 }

test "the leader and the flier behind it really are the two closest to the nose" {
  size = each(3..=8)
  for step in 0..size * 20 {
    orbit = Orbit { size, turn: (F64(step) + 0.5) / 20.0 }
    by_distance = List
      .filled_by(size, place => place)
      .sorted_by(place => (orbit.flier_pose(place).distance_to(nose) * 1000.0).to_int() else 0)
    expect by_distance[..2].sorted() == [orbit.leader(), (orbit.leader() + 1) % size].sorted()
  }
}

test "the orbit wraps round in both directions" {
  expect Orbit { size: 6, turn: 5.5 }.advanced(1.0).turn == 0.5
  expect Orbit { size: 6, turn: 0.5 }.advanced(-1.0).turn == 5.5
}

type Tenths = Int where -200 <= it <= 200

test "however the orbit moves, the leader is the last flier to have passed the nose" (
  moves: List<Tenths>,
) {
  size = each(3..=8)

  // It starts between two tenths, so that rounding never decides who leads.
  var orbit = Orbit { size, turn: 0.05 }, tenths = 0
  for move in moves {
    orbit = orbit.advanced(F64(move) / 10.0)
    tenths += move
    expect orbit.leader() == tenths.floor_div(10).floor_mod(size)
  }
}

test "the crown is symmetrical" {
  for at, perch in Perch.all {
    (pose, mirrored) = (perch_pose(perch), perch_pose(Perch.all[Perch.all.size - 1 - at]))
    expect pose.x == -mirrored.x and pose.y == mirrored.y and pose.angle == -mirrored.angle
  }
}
