// The live picture: the turtle, its crown and the circling flock.
import ./butterfly { Butterfly }
import ./layout { Orbit, perch_pose }
import ./riverbank { Riverbank }
import ./species { Perch }
import ./turtle

pub view Stage(bank: Riverbank, orbit: Orbit) {
  <svg
    class="actors"
    viewBox="-420 -385 840 760"
    role="img"
    aria-label="A turtle among butterflies"
  >
    <turtle.Body/>
    <turtle.Head/>
    for perch in Perch.all {
      <g class="perched" transform={perch_pose(perch).transform()}>
        <Butterfly species={bank.sitter(perch)}/>
      </g>
    }
    for place, flier in bank.flock key place {
      <g class="flying" transform={orbit.flier_pose(place).transform()}>
        <Butterfly species={flier}/>
      </g>
    }
  </svg>
}
