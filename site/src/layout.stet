// Where things are in the picture. The origin is the middle of the turtle's head, and y points
// down.
import math { tau }
import ./species { Perch }

// A butterfly's place, and how many degrees it's turned clockwise from upright.
pub data Pose { x: F64, y: F64, angle: F64 = 0.0 }

pub fn Pose.transform(self) -> Text {
  "translate({@x.to_fixed(1)} {@y.to_fixed(1)}) rotate({@angle.to_fixed(1)})"
}

pub fn Pose.distance_to(self, other: Pose) -> F64 { (@x - other.x).hypot(@y - other.y) }

// Those above the eyes fan outward like a tiara, and the two drinkers face the eyes.
pub table perch_pose(perch: Perch) -> Pose {
  :left_eye    => Pose { x: -156.0, y: 46.0, angle: 58.0 }
  :left_brow   => Pose { x: -166.0, y: -66.0, angle: -62.0 }
  :left_crest  => Pose { x: -101.0, y: -146.0, angle: -32.0 }
  :top         => Pose { x: 0.0, y: -174.0, angle: 0.0 }
  :right_crest => Pose { x: 101.0, y: -146.0, angle: 32.0 }
  :right_brow  => Pose { x: 166.0, y: -66.0, angle: 62.0 }
  :right_eye   => Pose { x: 156.0, y: 46.0, angle: -58.0 }
}

pub const orbit_y = -26.0
pub const orbit_half_width = 352.0
pub const orbit_half_height = 300.0

// How far the flock has gone round, counted in places. At 2.0, the flier in place 2 is passing
// under the nose. At 2.5, it and the flier behind it are level on either side.
pub data Orbit { size: Size, turn: F64 = 0.5 } where size >= 2

// Of the two fliers closest to the nose, this is the place of the one that has passed it.
pub fn Orbit.leader(self) -> Size {
  claim result < @size
  claim if @size <= 1_000_000 and 0.0 <= @turn < F64(@size) {
    F64(result) <= @turn < F64(result) + 1.0
  }

  @turn.floor().to_int_clamped(0, @size - 1)
}

pub fn Orbit.advanced(self, places: F64) -> Orbit {
  turn = @turn + places
  Orbit { ..self, turn: turn - (turn / F64(@size)).floor() * F64(@size) }
}

// The point that's this many places clockwise from the bottom. A flier leans the way it's going.
pub fn Orbit.pose_past_nose(self, places: F64) -> Pose {
  around = places / F64(@size) * tau
  Pose {
    x: -orbit_half_width * around.sin(),
    y: orbit_y + orbit_half_height * around.cos(),
    angle: -30.0 * around.cos(),
  }
}

pub fn Orbit.flier_pose(self, place: Size) -> Pose { @pose_past_nose(@turn - F64(place)) }
