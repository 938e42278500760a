// What the player can be asked for, and the twelve crowns of the album, from dawn to midnight.
import json { Json }
import ./design { Design }
import ./request { Request }
import ./riverbank { Riverbank }

pub type Light = dawn | morning | noon | golden | dusk | night
pub Light is Json

// What makes one crown the same as another. A title is no part of it.
pub type CrownId = numbered(Int) | studio(Design)
pub CrownId is Json

pub fn CrownId.number(self) -> Int? {
  claim every number: Int { (result == number) == (self == :numbered(number)) }

  if self is :numbered(number) { number } else { none }
}

pub data Commission { id: CrownId, title: Text, advice: Text, light: Light, request: Request }

pub fn Commission.from_studio(take request: Request, title: Str) -> Commission {
  claim result.request == old request and result.title == title
  claim result.id is :studio(design)
    and (design.start, design.wanted) == (result.request.start, result.request.wanted)

  Commission {
    id: :studio(Design { start: request.start, wanted: request.wanted }),
    title,
    advice: "This crown comes from the studio.",
    // As with the commissions, a longer crown is made later in the day.
    light: Light.all.get(request.par() - 1) else :night,
    request,
  }
}

// A crown isn't written down here. It's whatever the blinks of its route leave on the turtle.
fn request(crown: Str, flock: Str, route: [Size]) -> Request {
  Request(Riverbank.spelled(crown, flock), route)
}

pub fn commissions() -> List<Commission> {
  [
    Commission {
      id: :numbered(1),
      title: "First Light",
      advice: "Blink when the blue and the orange are the two in the glow. Each will take its favorite eye.",
      light: :dawn,
      request: request("WYWYWYW", "YWYBOW", [3]),
    },
    Commission {
      id: :numbered(2),
      title: "The Quarrel",
      advice: "When both fliers want the same eye, the bolder gets it. The shyer climbs to its next favorite perch.",
      light: :dawn,
      request: request("WYWWWYW", "YWOBGW", [3]),
    },
    Commission {
      id: :numbered(3),
      title: "Twins",
      advice: "Only a Morpho can make a Morpho climb. Then mind the eyes: the drinkers rejoin the flock side by side.",
      light: :morning,
      request: request("WWYWYWW", "OOWBBB", [3, 3]),
    },
    Commission {
      id: :numbered(4),
      title: "Two Violets",
      advice: "If its favorite perch holds an equal or a bolder butterfly, a climber tries the next one on its list.",
      light: :morning,
      request: request("OWWYWWO", "WOWPOOP", [5, 3, 2]),
    },
    Commission {
      id: :numbered(5),
      title: "Marigold",
      advice: "Every blink reshuffles the flock. Think about who the drinkers will be flying beside.",
      light: :noon,
      request: request("YYWYWYY", "OOBOO", [0, 3, 0]),
    },
    Commission {
      id: :numbered(6),
      title: "Emerald Wings",
      advice: "A Malachite climbs to the top first, but a Morpho can bump it from there to a brow.",
      light: :noon,
      request: request("WYWYWYW", "BWGBGB", [2, 5, 4, 0]),
    },
    Commission {
      id: :numbered(7),
      title: "Orchid Stripes",
      advice: "A climbing Purplewing tries both brows before it tries the top.",
      light: :golden,
      request: request("PWYWYWP", "OWWOPPP", [3, 3, 4, 1]),
    },
    Commission {
      id: :numbered(8),
      title: "Passionflower",
      advice: "A butterfly above the eyes stays until it's bumped. Keep enough Julias flying to make the others climb.",
      light: :golden,
      request: request("OYYYYYO", "OOOPBP", [0, 1, 2, 5, 1]),
    },
    Commission {
      id: :numbered(9),
      title: "Macaw",
      advice: "A blink that only changes the eyes can still bring two twins together.",
      light: :dusk,
      request: request("YWWYWWY", "OBBOOG", [3, 4, 5, 1, 0]),
    },
    Commission {
      id: :numbered(10),
      title: "Heliconia",
      advice: "Count the flock first. Some butterflies are only here to make another one climb.",
      light: :dusk,
      request: request("PWYWYWP", "GGOOOP", [3, 0, 4, 1, 2, 5]),
    },
    Commission {
      id: :numbered(11),
      title: "Peacock Bass",
      advice: "The Purplewings on the crests are just where they should be. Take care that nobody bumps them.",
      light: :night,
      request: request("OWPWPWO", "BBPGGOP", [3, 0, 6, 0, 6, 1]),
    },
    Commission {
      id: :numbered(12),
      title: "The Perfect Crown",
      advice: "It's the same flock as before, and this time the Purplewings have to come down.",
      light: :night,
      request: request("OWPWPWO", "BBPGGOP", [0, 0, 3, 1, 4, 0, 5]),
    },
  ]
}
