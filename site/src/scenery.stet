// Draws the river and the forest at each time of day. They reach far past the turtle on every side,
// so that they fill a window of any shape.
import ./commissions { Light }

data Palette {
  sky: Literal,
  halo: Literal,
  far: Literal,
  near: Literal,
  water: Literal,
  leaf: Literal,
}

table palette(light: Light) -> Palette {
  :dawn    => Palette { sky: "#f2bfae", halo: "#fff3d6", far: "#b9a9a8", near: "#7b9890", water: "#8fb8b2", leaf: "#2f5f55" }
  :morning => Palette { sky: "#b5ded6", halo: "#fffbe0", far: "#8cbfa8", near: "#5a9c80", water: "#6fb5ab", leaf: "#23644a" }
  :noon    => Palette { sky: "#93d0e6", halo: "#ffffff", far: "#7dbba6", near: "#4a9a6c", water: "#56adb5", leaf: "#1e6440" }
  :golden  => Palette { sky: "#f3c277", halo: "#fff4cf", far: "#c7a966", near: "#87914f", water: "#a9ab72", leaf: "#45582b" }
  :dusk    => Palette { sky: "#9c7cae", halo: "#ffd2b0", far: "#7a6694", near: "#4f5478", water: "#6b76a0", leaf: "#26304a" }
  :night   => Palette { sky: "#22345c", halo: "#d8ebff", far: "#24456a", near: "#18384f", water: "#285470", leaf: "#0d2230" }
}

const horizon = 110.0

// A number from 0 to 1 that looks random, but is the same on every visit.
fn scatter(seed: Int) -> F64 {
  wave = (F64(seed) * 12.9898).sin() * 43758.5453
  wave - wave.floor()
}

// A row of rounded treetops, which dips in the middle, where the river runs away behind the turtle.
fn treeline(height: F64, seed: Int) -> Text {
  var path = "M-1800 {horizon}V{horizon - height}"
  for tree in 1..=48 {
    x = -1800.0 + 75.0 * F64(tree)
    rise = height * min(0.25 + x.abs() / 600.0, 1.0) * (0.75 + 0.35 * scatter(seed + tree))
    path.add("A52 48 0 0 1 {x} {(horizon - rise).round()}")
  }

  path + "V{horizon}Z"
}

fn ripples() -> Text {
  var path = ""
  for ripple in 0..90 {
    x = -1200.0 + 2400.0 * scatter(ripple + 300)
    path.add("M{x.round()} {horizon + 14.0 + 5.0 * F64(ripple)}h{30 + ripple}")
  }

  path
}

fn stars() -> Text {
  var path = ""
  for star in 0..140 {
    (x, y) = (-1200.0 + 2400.0 * scatter(star + 500), -700.0 * scatter(star + 900))
    path.add("M{x.round()} {y.round()}h.1")
  }

  path
}

pub view Scenery(light: Light) {
  live colors = palette(light)

  <g stroke-linecap="round" stroke-linejoin="round">
    <rect x="-1800" y="-1200" width="3600" height="2400" fill={@colors.sky}/>
    if light == :night {
      <path d={stars()} stroke={@colors.halo} stroke-width="4" opacity=".7"/>
    }
    for ring in 0..5 {
      <circle
        cy="-26"
        r={238 + 42 * ring * (ring + 1) / 2}
        fill={@colors.halo}
        opacity={0.3 / F64(ring + 1)}
      />
    }
    <circle cy="-26" r="238" fill={@colors.halo} opacity=".5"/>
    <g fill={@colors.far} stroke={@colors.far}>
      <path d={treeline(240.0, 0)} stroke="none"/>
      <g transform="translate(-455 -215) scale(.8)"><Palm/></g>
      <g transform="translate(560 -250) scale(-.9 .9)"><Palm/></g>
      <g transform="translate(-720 -260)"><Palm/></g>
    </g>
    <path d={treeline(130.0, 100)} fill={@colors.near}/>
    <rect x="-1800" y={horizon} width="3600" height="1200" fill={@colors.water}/>
    <path
      d={treeline(130.0, 100)}
      transform="translate(0 {1.5 * horizon}) scale(1 -.5)"
      fill={@colors.near}
      opacity=".4"
    />
    <path class="ripples" d={ripples()} stroke={@colors.halo} stroke-width="4" opacity=".35"/>
    <ellipse cy="364" rx="530" ry="36" fill={@colors.leaf} opacity=".3"/>
    <g fill={@colors.near} stroke={@colors.leaf}>
      <g transform="translate(-450 190) scale(.7)"><Lily/></g>
      <g transform="translate(470 180) scale(.6)"><Lily/></g>
      <g transform="translate(660 290)"><Lily/></g>
      <g transform="translate(-680 330) scale(1.1)"><Lily/></g>
    </g>
    <g fill={@colors.leaf} stroke={@colors.leaf}>
      <g transform="translate(620 -480) rotate(140)"><Frond/></g>
      <g transform="translate(680 -400) rotate(165)"><Frond/></g>
      <g transform="translate(-590 420) rotate(-72) scale(1 -1)"><Frond/></g>
    </g>
  </g>
}

// An açaí palm, with the top of its trunk at the origin.
view Palm() {
  <path d="M0 0Q18 140 8 330" fill="none" stroke-width="9"/>
  for turn in [-150, -115, -80, -45, -10, 25] {
    <path d="M0 0Q50 -30 104 14Q52 -4 0 0Z" transform="rotate({turn - 20})" stroke-width="4"/>
  }
  <path d="M0 0Q-50 -20 -92 40Q-50 4 0 0Z" stroke-width="4"/>
}

// A giant water lily, with its upturned rim.
view Lily() {
  <path d="M-100 -10V2A100 22 0 0 0 100 2V-10Z" fill="#9c5560" stroke="none"/>
  <ellipse cy="-10" rx="100" ry="22" stroke="none"/>
  <path d="M-84 -10H84M-52 -24L52 4M52 -24L-52 4M0 -28V8" stroke-width="2" opacity=".3"/>
}

// A palm frond that grows from the origin toward the right.
view Frond() {
  <path d="M0 0H330" stroke-width="6"/>
  for pair in 0..10 {
    <g transform="translate({30 + 31 * pair}) scale({1.1 - 0.065 * F64(pair)})">
      <path d="M0 0Q16 -62 72 -92Q52 -34 0 0Q16 62 72 92Q52 34 0 0Z" stroke="none"/>
    </g>
  }
}
