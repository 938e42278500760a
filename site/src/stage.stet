// The live picture: the turtle, its crown and the circling flock.
import ./butterfly { Butterfly }
import ./commissions { Light }
import ./layout { Orbit, perch_pose }
import ./riverbank { Riverbank }
import ./scenery { Scenery }
import ./species { Perch }
import ./turtle

const frame = "-420 -385 840 770"

// The scenery is a picture of its own, so that the browser needn't paint it again at every frame.
pub view Stage(bank: Riverbank, orbit: Orbit, light: Light) {
  <svg class="scenery" viewBox={frame} aria-hidden="true"><Scenery light={light}/></svg>
  <svg class="actors" viewBox={frame} role="img" aria-label="A turtle among butterflies">
    <turtle.Body/>
    <turtle.Head/>
    for perch in Perch.all {
      <g class="perched" transform={perch_pose(perch).transform()}>
        <Butterfly species={bank.sitter(perch)}/>
      </g>
    }
    for place, flier in bank.flock key place {
      <g class="flying" transform={orbit.flier_pose(place).transform()}>
        <Butterfly species={flier}/>
      </g>
    }
  </svg>
}
