// The page of the notebook that says how bold each species is, and which perches it prefers.
import ./butterfly { Butterfly, color }
import ./layout { perch_pose }
import ./play
import ./species { Perch, Species }

pub view FieldGuide() {
  live start = play.game.request.start
  live present =
    Species.all.reversed().filter(kind => @start.crown.has(kind) or @start.flock.has(kind))

  <section class="guide" aria-label="Field guide">
    <h3>"Field guide " <small>"Boldest first. Each tries its perches from 1 to 6."</small></h3>
    <ol>
      for kind in @present { <Entry species={kind}/> }
    </ol>
  </section>
}

view Entry(species: Species) {
  <li>
    <svg class="specimen" viewBox="-54 -46 108 92" aria-hidden="true">
      <Butterfly species={species}/>
    </svg>
    <span class="letter" style.background-color={color(species)}>"{Char(species.letter)}"</span>
    <div class="name">
      <strong>{species.title}</strong>
      <span
        class="boldness"
        role="img"
        aria-label="Boldness {species.boldness} of {Species.all.size}"
      >
        for level in 1..=Species.all.size { <i class.filled={level <= species.boldness}></i> }
      </span>
    </div>
    <Favorites species={species}/>
  </li>
}

// The ring of perches, numbered in the order that this species tries them.
view Favorites(species: Species) {
  live titles = species.favorites().map(perch => perch.title).join(", ")

  <svg class="favorites" viewBox="-226 -232 452 388" role="img" aria-label="Tries {@titles}">
    <ellipse class="head" rx="164" ry="150"/>
    <path class="face" d="M-62 20h.1M62 20h.1"/>
    for perch in Perch.all {
      pose = perch_pose(perch)
      if species.favorites().find(perch) is some(rank) {
        <circle
          class="ranked"
          cx={pose.x}
          cy={pose.y}
          r="50"
          fill={if rank < 2 { color(species) } else { "#fffdf4" }}
        />
        <text x={pose.x} y={pose.y + 25.0}>"{rank + 1}"</text>
      } else {
        <circle class="last-resort" cx={pose.x} cy={pose.y} r="26"/>
      }
    }
  </svg>
}
