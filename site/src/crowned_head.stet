// A sketch of a crown on the turtle's head, as the notebook, the album and the studio show it.
import ./butterfly { Butterfly }
import ./layout { perch_pose }
import ./riverbank { Crown }
import ./species { Perch }
import ./turtle

pub view CrownedHead(crown: Crown, ...svg) {
  <svg viewBox="-240 -236 480 396" ...>
    <g opacity=".45"><turtle.Head/></g>
    for perch in Perch.all {
      <g class="sketched" transform="{perch_pose(perch).transform()} scale(1.2)">
        <Butterfly species={crown[Int(perch)]}/>
      </g>
    }
  </svg>
}
