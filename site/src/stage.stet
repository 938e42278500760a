// The live picture: the turtle, its crown and the circling flock.
import math { tau }
import ./butterfly { Butterfly, color }
import ./dance { Dance, lids_at }
import ./hints
import ./layout { Orbit, orbit_half_height, orbit_half_width, orbit_y, perch_pose }
import ./motion
import ./moves
import ./outlook { Outlook }
import ./play
import ./riverbank { Riverbank }
import ./scenery { Scenery }
import ./scramble { perch_count }
import ./species { Perch }
import ./turtle
import ./words

const frame = "-420 -385 840 770"

pub view Stage() {
  live lids = if motion.scramble is none { 0.0 } else { lids_at(motion.scramble_time) }

  // The turtle follows the closest pair across, and glances back for the next.
  live gaze = (motion.drawn_orbit.turn * tau).sin() * 0.7

  // The Blink button does the same for the keyboard.
  <div class="stage" role="presentation" on.click={moves.blink()}>
    // The scenery is a picture of its own, so that the browser needn't paint it at every frame.
    <svg class="scenery" viewBox={frame} aria-hidden="true">
      <Scenery light={play.commission.light}/>
      <turtle.Body/>
    </svg>
    <svg
      class="actors"
      viewBox={frame}
      role="img"
      aria-label="A turtle crowned in {words.colors(play.game.bank.crown)}"
    >
      <turtle.Head lids={@lids} gaze={@gaze}/>
      <Glow size={play.game.bank.flock.size}/>
      <Wishes/>
      if motion.scramble is some(scramble) {
        <Scramble dance={scramble} time={motion.scramble_time}/>
      } else {
        <Butterflies/>
      }
    </svg>
  </div>
}

// The flock's path. It glows along the stretch that always holds the two closest fliers.
view Glow(size: Size) {
  live orbit = Orbit { size }
  live from = @orbit.pose_past_nose(-1.0)
  live to = @orbit.pose_past_nose(1.0)

  // In a flock of three, the stretch goes more than halfway round.
  live arc = "A{orbit_half_width} {orbit_half_height} 0 {Int(size < 4)} 1"
  live stretch = "M{@from.x} {@from.y}{@arc} {@to.x} {@to.y}"

  <ellipse class="orbit" cy={orbit_y} rx={orbit_half_width} ry={orbit_half_height}/>
  <path class="glow" d={@stretch}/>
  for i, end in [@from, @to] key i { <circle class="glow-end" cx={end.x} cy={end.y} r="8"/> }
}

// Beside each perch that isn't right yet, a tag with the wanted color and its letter.
view Wishes() {
  for perch in Perch.all {
    wanted = play.game.request.wanted[Int(perch)]
    pose = perch_pose(perch)
    outward = pose.y.atan2(pose.x) * 360.0 / tau
    <g
      class="wish"
      class.spoiled={hints.outlook == Outlook.spoiled(perch)}
      class.granted={play.game.is_matched(perch)}
      transform="translate({pose.x} {pose.y}) rotate({outward.round()})"
    >
      <circle r="56"/>
      <path d="M44 0L59 -15A22 22 0 1 1 59 15Z" fill={color(wanted)}/>
      <text transform="translate(75 0) rotate({-outward.round()})" y="11">
        "{Char(wanted.letter)}"
      </text>
    </g>
  }
}

view Butterflies() {
  live bank = play.game.bank

  for perch in Perch.all {
    <g class="perched" transform={perch_pose(perch).transform()}>
      <Butterfly species={@bank.sitter(perch)}/>
    </g>
  }
  for place, flier in @bank.flock key place {
    is_hinted = hints.starred is some(leader) and is_in_pair(@bank, place, leader)
    <g
      class="flying"
      class.closest={moves.can_blink and is_in_pair(@bank, place, motion.leader)}
      class.hinted={is_hinted}
      transform={motion.drawn_orbit.flier_pose(place).transform()}
    >
      <circle class="halo" r="56"/>
      <Butterfly species={flier}/>
      // The star stays inside the halo, for which the frame has room all the way round.
      if is_hinted {
        <path class="star" d="M0 -56l6 13 14 2 -10 10 2 14 -12 -7 -12 7 2 -14 -10 -10 14 -2Z"/>
      }
    </g>
  }
}

fn is_in_pair(bank: Riverbank, place: Size, leader: Size) -> Bool {
  place == leader or place == bank.behind(leader)
}

view Scramble(dance: Dance, time: F64) {
  for at, arrival in dance.arrivals key at {
    if arrival.time <= time {
      <g transform={perch_pose(arrival.visit.perch).transform()}>
        <circle
          class="splash"
          class.bump={arrival.visit.outcome is :bumps(_)}
          class.refusal={arrival.visit.outcome is :turned_away(_)}
          r="46"
        />
      </g>
    }
  }
  for at, track in dance.tracks key at {
    is_waiting_in_flock = at >= perch_count and track.flights.is_empty()
    <g
      class="dancer"
      class.aloft={is_waiting_in_flock or track.is_flying_at(time)}
      transform={track.pose_at(time).transform()}
    >
      <Butterfly species={track.species}/>
    </g>
  }
}
