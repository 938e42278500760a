// Draws a yellow-spotted river turtle on its log, seen from the front. It's symmetrical, so most of
// it is drawn for the right side and mirrored.

const skin = "#5c6b45"
const shaded_skin = "#46543a"
const outline = "#2a3326"
const spot = "#e9c548"

view Mirrored(children: view()) {
  <g>children()</g>
  <g transform="scale(-1 1)">children()</g>
}

pub view Body() {
  <g stroke-linejoin="round" stroke-linecap="round">
    <Log/>
    <path d="M-292 196C-284 60 -170 -34 0 -34S284 60 292 196Z" fill="#4a4630"/>
    <Mirrored>
      <path d="M150 22C186 36 214 58 236 88L176 122L120 70Z" fill="#6b6238"/>
      <path d="M243 98C258 121 269 147 274 174L196 180L182 132Z" fill="#776a3a"/>
      <path d="M170 130L184 180L110 176L112 80Z" fill="#615a35"/>
      <path d="M-1 190C120 196 200 206 270 200C250 248 130 268 -1 268Z" fill="#d9bf78"/>
      <path
        d="M0 176C110 168 200 178 296 184Q312 198 296 210C200 214 110 206 0 210Z"
        fill="#9c8443"
      />
      <path d="M160 176V207M208 180V210M256 183V210" stroke="#6b5a30" stroke-width="4"/>
      <Leg/>
    </Mirrored>
    <path
      d="M-112 80C-104 140 -112 180 -118 212C-80 256 80 256 118 212C112 180 104 140 112 80Z"
      fill={shaded_skin}
    />
    <path
      d="M-84 172Q0 204 84 172M-92 202Q0 236 92 202"
      fill="none"
      stroke={outline}
      stroke-width="4"
      opacity=".4"
    />
  </g>
}

view Log() {
  <path d="M-470 268Q-200 236 0 244T440 250L452 352Q200 372 0 364T-462 372Z" fill="#5d4030"/>
  <path d="M-470 268Q-200 236 0 244T440 250L443 280Q200 290 0 280T-468 300Z" fill="#7d573c"/>
  <path
    d="M-430 326q90 -14 190 -8M-150 334q120 -8 230 4M170 326q110 6 220 -10M-380 284q50 -8 90 -8"
    fill="none"
    stroke="#402b22"
    stroke-width="5"
  />
  <ellipse cx="446" cy="301" rx="30" ry="52" fill="#c9a06b"/>
  <ellipse cx="447" cy="301" rx="15" ry="29" fill="none" stroke="#9a7248" stroke-width="4"/>
  <ellipse cx="-466" cy="320" rx="26" ry="52" fill="#5d4030"/>
}

view Leg() {
  <path
    d="M142 212C170 196 222 200 240 226C252 246 268 262 272 280C250 300 196 302 172 288C172 262 146 246 142 212Z"
    fill={skin}
  />
  <path
    d="M190 292l-2 13M214 296l2 13M238 294l5 12M260 286l9 10"
    stroke="#eadfb8"
    stroke-width="7"
  />
  <path
    d="M184 228q14 -8 30 -2M194 248q16 -8 34 -2M202 268q18 -7 38 -2"
    fill="none"
    stroke={shaded_skin}
    stroke-width="5"
  />
}

// `lids` goes from 0 for open to 1 for shut, and `gaze` from -1 for left to 1 for right.
pub view Head(lids: F64 = 0.0, gaze: F64 = 0.0) {
  <g stroke-linejoin="round" stroke-linecap="round">
    <path
      d="M0 -148C96 -148 158 -92 164 -4C168 70 116 150 0 150S-168 70 -164 -4C-158 -92 -96 -148 0 -148Z"
      fill={skin}
    />
    <path
      d="M0 -134C70 -134 120 -100 134 -52C90 -70 40 -56 0 -20C-40 -56 -90 -70 -134 -52C-120 -100 -70 -134 0 -134Z"
      fill="#6c7c50"
    />
    <path
      d="M-132 84C-90 102 -40 108 0 100C40 108 90 102 132 84C108 122 66 150 0 150S-108 122 -132 84Z"
      fill="#d8c679"
    />
    <ellipse cy="58" rx="44" ry="30" fill="#6c7c50"/>
    <path d="M0 -92V-30" stroke={shaded_skin} stroke-width="4"/>
    <path d="M0 6C12 6 17 18 14 28Q0 36 -14 28C-17 18 -12 6 0 6Z" fill={spot}/>
    <Mirrored>
      <path d="M34 -98C48 -110 72 -100 72 -84C62 -70 36 -76 34 -98Z" fill={spot}/>
      <path d="M96 -72C108 -78 122 -64 120 -52C108 -48 96 -58 96 -72Z" fill={spot}/>
      <path d="M66 68C76 60 98 62 100 72C92 82 72 82 66 68Z" fill={spot}/>
      <ellipse cx="13" cy="56" rx="5" ry="7" fill={outline}/>
      <path
        d="M0 100C40 108 90 102 130 84M124 77q9 3 10 13"
        fill="none"
        stroke={outline}
        stroke-width="5"
      />
    </Mirrored>
    <Eye x={-86.0} lids={lids} gaze={gaze}/>
    <Eye x={86.0} lids={lids} gaze={gaze}/>
    <Mirrored>
      <path
        d="M119 22C126 32 130 38 130 43A9 9 0 0 1 112 43C112 38 116 31 119 22Z"
        fill="#c9f1ff"
        opacity=".9"
      />
    </Mirrored>
  </g>
}

// A lid's edge is a curve from one corner of the eye to the other.
fn lid_edge(sag: F64) -> Text { "M37 0C35 {sag.to_fixed(1)} -35 {sag.to_fixed(1)} -37 0" }

view Eye(x: F64, lids: F64, gaze: F64) {
  live upper_edge = lid_edge(-36.0 + 58.0 * lids)
  live lower_edge = lid_edge(50.0 - 28.0 * lids)

  <g class="eye" transform="translate({x} 8)">
    <circle r="43" fill={shaded_skin}/>
    <circle r="35" fill="#f0d98a"/>
    <g transform="translate({(gaze * 8.0).to_fixed(1)} 3)">
      <circle r="24" fill="#181a16"/>
      <circle cx="-8" cy="-9" r="7" fill="white"/>
      <circle cx="9" cy="9" r="3" fill="white" opacity=".7"/>
    </g>
    <path d="{@lower_edge}A37 37 0 0 0 37 0Z" fill="#6c7c50"/>
    <path class="lid" d="{@upper_edge}A37 37 0 0 1 37 0Z" fill="#7c8b5b"/>
    <path d={@upper_edge} fill="none" stroke={outline} stroke-width="4"/>
  </g>
}
