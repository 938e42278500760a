// Draws a butterfly at the origin, head up. Each species has its own shape and markings as well as
// its color. All the drawings are colored by attributes, so that a saved portrait needs no styles.
import ./species { Species }

// The two wings on the right. Those on the left are their mirror image.
data Wings { fore: Str, hind: Str, patches: Str, dots: Str }

pub table color(species: Species) -> Literal {
  :white      => "#fffdf4"
  :sulphur    => "#ffd92e"
  :purplewing => "#9b4fe0"
  :malachite  => "#4fe08a"
  :julia      => "#ff6a1f"
  :morpho     => "#1f9bff"
}

table patch_color(species: Species) -> Literal {
  :white      => "#55504e"
  :sulphur    => "#f29d12"
  :purplewing => "#dcb0ff"
  :malachite  => "#1d3327"
  :julia      => "#3a1a10"
  :morpho     => "#8ff0ff"
}

table dot_color(species: Species) -> Literal {
  :white or :sulphur => "#5c4630"
  else               => "#fffbe9"
}

fn wings(species: Species) -> Wings {
  match species {
    :white => Wings {
      fore: "M2 -3C6 -22 24 -35 36 -31C43 -22 37 -6 29 1C20 4 9 3 2 2Z",
      hind: "M2 1C12 -1 26 0 30 6C34 17 26 29 15 28C7 25 3 15 2 8Z",
      patches: "M25 -31C29 -32 33 -32 36 -31C39 -27 39 -21 38 -16C35 -22 31 -27 25 -31Z",
      dots: "M23 -15h.1",
    }
    :sulphur => Wings {
      fore: "M2 -3C7 -24 24 -36 44 -36C39 -25 39 -9 32 1C21 4 9 3 2 2Z",
      hind: "M2 1C13 -1 28 0 33 6C35 14 31 21 29 31C14 33 4 20 2 8Z",
      patches: "M13 -16C17 -22 22 -25 27 -25C27 -19 24 -13 19 -10ZM32 12L28 30C21 31 15 29 11 25C20 25 28 20 32 12Z",
      dots: "M31 -11h.1M19 13h.1",
    }
    :purplewing => Wings {
      fore: "M2 -3C7 -25 27 -38 42 -35C46 -29 42 -23 37 -19C38 -11 36 -4 32 1C21 4 9 3 2 2Z",
      hind: "M2 1C14 -1 30 0 35 7C39 20 28 34 16 32C7 28 3 16 2 8Z",
      patches: "M19 13a5.5 5.5 0 1 0 .1 0ZM5 -3C9 -15 16 -22 24 -25C22 -14 16 -6 5 -3Z",
      dots: "M37 -29h.1M30 -26h.1M31 -18h.1",
    }
    :malachite => Wings {
      fore: "M2 -3C7 -25 27 -39 44 -36C45 -27 38 -20 38 -12C37 -6 35 -2 32 1C21 4 9 3 2 2Z",
      hind: "M2 1C14 -1 30 0 35 6Q38 12 34 16Q35 23 29 25L31 41L22 31Q17 35 13 31C6 26 3 16 2 8Z",
      patches: "M27 -34L32 -36C27 -22 27 -10 30 2L25 3C22 -10 22 -22 27 -34ZM13 -22L16 -25L15 2H12ZM26 3H30C29 16 22 26 13 30L11 27C20 21 25 13 26 3Z",
      dots: "",
    }
    :julia => Wings {
      fore: "M2 -3C10 -19 34 -33 51 -29C55 -21 42 -7 29 -1C19 3 9 3 2 2Z",
      hind: "M2 1C13 -2 28 -2 34 3C35 14 24 24 14 23C7 21 3 14 2 8Z",
      patches: "M22 -21L28 -25C33 -19 38 -16 45 -14L41 -10C33 -12 27 -15 22 -21ZM34 5C34 15 24 24 14 23L10 20C20 20 29 14 34 5Z",
      dots: "",
    }
    :morpho => Wings {
      fore: "M2 -4C8 -28 30 -43 48 -39C51 -28 43 -18 42 -10C41 -4 39 0 37 2C24 5 10 3 2 2Z",
      hind: "M2 1C15 -1 33 0 39 6Q43 13 38 18Q39 27 30 29Q27 37 19 35Q12 37 9 30C5 24 3 16 2 8Z",
      patches: "M4 -2C9 -18 19 -28 29 -30C29 -18 26 -7 23 0ZM4 5H24C24 14 20 22 14 24C8 19 5 12 4 5Z",
      dots: "M43 -33h.1M40 -25h.1M37 -17h.1M34 11h.1M31 21h.1M23 29h.1",
    }
  }
}

const ink = "#241c22"

pub view Butterfly(species: Species) {
  <g data-species={species.name} stroke-linejoin="round" stroke-linecap="round">
    <g class="wings">
      <WingPair species={species}/>
      <g transform="scale(-1 1)"><WingPair species={species}/></g>
    </g>
    <path d="M0 -9V17" stroke={ink} stroke-width="6"/>
    <path d="M0 -11Q-3 -24 -9 -29M0 -11Q3 -24 9 -29" fill="none" stroke={ink} stroke-width="1.5"/>
    <circle cy="-11" r="4" fill={ink}/>
  </g>
}

view WingPair(species: Species) {
  live shape = wings(species)

  <path d={@shape.hind} fill={color(species)} stroke={ink} stroke-width="2.6"/>
  <path d={@shape.fore} fill={color(species)} stroke={ink} stroke-width="2.6"/>
  <path d={@shape.patches} fill={patch_color(species)}/>
  <path d={@shape.dots} stroke={dot_color(species)} stroke-width="4"/>
}
