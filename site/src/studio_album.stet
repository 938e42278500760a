// The studio crowns that the player has finished or begun.
import json { Json }
import ./album { Portrait }
import ./design { Design }

pub data HalfMade { title: Text, route: List<Size> }
pub HalfMade is Json

// A crown is known by its design, whatever it's called.
pub data StudioAlbum {
  portraits: Map<Design, Portrait> = Map(),
  half_made: Map<Design, HalfMade> = Map(),
}

pub StudioAlbum is Json

pub fn StudioAlbum.add(edit self, design: Design, portrait: Portrait) {
  // A numbered crown's portrait never comes here.
  proved require portrait.number is none

  // A portrait keeps its place, and so its title, until its score is beaten.
  claim @portraits.get(design) == match (old @portraits).get(design) {
    some(best) if best.blinks <= portrait.blinks => best
    else => portrait
  }

  claim every other: Design {
    other == design or @portraits.get(other) == (old @portraits).get(other)
  }

  claim identical(@half_made, old @half_made)

  if @portraits.get(design) is some(best) and best.blinks <= portrait.blinks { return }
  @portraits[design] = portrait
}

pub fn StudioAlbum.route(self, design: Design) -> List<Size> {
  @half_made.get(design)?.route else []
}

pub fn StudioAlbum.keep(edit self, design: Design, begun: HalfMade) {
  claim @route(design) == begun.route
  claim if @half_made.get(design) is some(kept) {
    kept.title == begun.title and kept.route.size > 0
  }

  claim every other: Design {
    other == design or @half_made.get(other) == (old @half_made).get(other)
  }

  claim identical(@portraits, old @portraits)

  if begun.route.is_empty() {
    _ = @half_made.swap_remove(design)
  } else {
    @half_made[design] = begun
  }
}

pub fn StudioAlbum.stars(self) -> Int { @portraits.values().sum(portrait => portrait.stars()) }
