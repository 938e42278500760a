// Turns a blink into flights that can be watched. The rules have already decided everything, and
// this only says where each butterfly is at each moment. Times are seconds since the blink.
import math { pi }
import ./layout { Orbit, Pose, perch_pose }
import ./riverbank { Riverbank }
import ./scramble { Visit, perch_count }
import ./species { Perch, Species }

// The drinkers take off as the lids meet.
const lift_time = 0.14
const lids_reopen_time = 0.5
const rest_at_end = 0.25

// The second flier sets off this long before the first has landed, and a sitter this long before
// it's bumped, so that two are never seen on one perch.
const head_start = 0.15

pub data Flight { start: F64, end: F64, to: Pose }

// All the flights of one butterfly, in order.
pub data Track { species: Species, from: Pose, flights: List<Flight> = [] }

// The moment at which a visitor reaches a perch.
pub data Arrival { time: F64, visit: Visit }

// There's a track for each perch's butterfly, and then one for each flier.
pub data Dance { tracks: List<Track>, arrivals: List<Arrival> = [] }

// Where every butterfly is while nothing is happening.
pub fn resting(bank: Riverbank, orbit: Orbit) -> Dance {
  perched = Perch.all.map(perch => Track { species: bank.sitter(perch), from: perch_pose(perch) })
  flying = List.filled_by(bank.flock.size, place => Track {
    species: bank.flock[place],
    from: orbit.flier_pose(place),
  })

  Dance { tracks: perched + flying }
}

pub fn choreograph(bank: Riverbank, orbit: Orbit) -> Dance {
  leader = orbit.leader()
  follower = bank.behind(leader)
  blink = bank.blink(leader)

  var dance = resting(bank, orbit)
  _ = dance.tracks[Int(Perch.left_eye)].fly(lift_time, orbit.flier_pose(leader))
  _ = dance.tracks[Int(Perch.right_eye)].fly(lift_time, orbit.flier_pose(follower))

  // The track of the butterfly that's on each perch.
  var sitters = List.filled_by(perch_count, at => at)
  dance.add_chain(blink.first_chain, perch_count + leader, lift_time * 2.0, edit sitters)
  second_start = dance.last_arrival_time() - head_start
  dance.add_chain(blink.second_chain, perch_count + follower, second_start, edit sitters)
  dance
}

fn Dance.add_chain(edit self, visits: [Visit], flier: Int, start: F64, edit sitters: [Int]) {
  var seeker = flier, time = start
  for visit in visits {
    is_turned_away = visit.outcome is :turned_away(_)
    to = if is_turned_away { doorstep(visit.perch) } else { perch_pose(visit.perch) }
    time = @tracks[seeker].fly(time, to)
    @arrivals.push(Arrival { time, visit })
    if is_turned_away { continue }
    seeker = replace(edit sitters[Int(visit.perch)], seeker)
    time -= head_start
  }
}

// A visitor that won't get a perch comes only this near to it.
fn doorstep(perch: Perch) -> Pose {
  pose = perch_pose(perch)
  Pose { ..pose, x: pose.x * 1.42, y: pose.y * 1.42 }
}

// Adds a flight, and returns when it ends.
fn Track.fly(edit self, start: F64, to: Pose) -> F64 {
  end = start + 0.22 + @destination().distance_to(to) / 700.0
  @flights.push(Flight { start, end, to })
  end
}

pub fn Track.destination(self) -> Pose { @flights.last()?.to else @from }

pub fn Track.is_flying_at(self, time: F64) -> Bool {
  @flights.any(flight => flight.start <= time < flight.end)
}

pub fn Track.pose_at(self, time: F64) -> Pose {
  var pose = @from
  for flight in @flights {
    if time <= flight.start { break }
    if time < flight.end {
      return between(pose, flight.to, (time - flight.start) / (flight.end - flight.start))
    }

    pose = flight.to
  }

  pose
}

// A flight eases in and out, and arches upward by more the longer it is.
fn between(from: Pose, to: Pose, progress: F64) -> Pose {
  eased = (1.0 - (progress * pi).cos()) / 2.0
  arch = (eased * pi).sin() * from.distance_to(to) * 0.18
  Pose {
    x: from.x + (to.x - from.x) * eased,
    y: from.y + (to.y - from.y) * eased - arch,
    angle: from.angle + (to.angle - from.angle) * eased,
  }
}

fn Dance.last_arrival_time(self) -> F64 { @arrivals.last()?.time else 0.0 }

pub fn Dance.length(self) -> F64 { @last_arrival_time() + rest_at_end }

pub fn Dance.arrivals_between(self, from: F64, to: F64) -> List<Arrival> {
  @arrivals.filter(arrival => from < arrival.time <= to)
}

// How far the eyes are shut, from 0 to 1.
pub fn lids_at(time: F64) -> F64 {
  min(time / lift_time, (lids_reopen_time - time) / 0.2).clamp(0.0, 1.0)
}
