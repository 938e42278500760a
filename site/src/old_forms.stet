// The forms in which earlier versions of the page saved. Players' browsers still hold them, so they
// can't change. Each is turned into today's Album as it's read.
import json { Json }
import ./album { Album }
import ./commissions { CrownId }
import ./design { Design }
import ./keepsake { HalfMade }
import ./portrait { Portrait }

// These two are by the crown's number.
pub data OldPortraits { portraits: Map<Int, Portrait> = Map() }
pub OldPortraits is Json

pub data OldBlinks { routes: Map<Int, List<Size>> = Map() }
pub OldBlinks is Json

pub data OldStudio {
  portraits: Map<Design, Portrait> = Map(),
  half_made: Map<Design, HalfMade> = Map(),
}

pub OldStudio is Json

// The numbered portraits were moved once, so there are two sets. Of equal scores, `moved` has the
// one that's kept.
pub fn album_of(
  original: OldPortraits,
  moved: OldPortraits,
  blinks: OldBlinks,
  studio: OldStudio,
) -> Album {
  // No portrait or better score is lost, and none is made up or moved to another crown.
  claim every number, own in original.portraits {
    result.has_as_good(:numbered(number), own.blinks)
  }

  claim every number, own in moved.portraits { result.has_as_good(:numbered(number), own.blinks) }
  claim every number: Int {
    result.portraits.get(:numbered(number)) == original.portraits.get(number)
      or result.portraits.get(:numbered(number)) == moved.portraits.get(number)
  }

  claim every design: Design {
    result.portraits.get(:studio(design)) == studio.portraits.get(design)
  }

  // Each half-made crown has the blinks and the title that it had.
  claim every number: Int {
    result.routes.get(:numbered(number)) == blinks.routes.get(number)
  }

  claim every design: Design {
    result.routes.get(:studio(design)) == studio.half_made.get(design)?.route
      and result.studio_titles.get(design) == studio.half_made.get(design)?.title
  }

  (studio_routes, studio_titles) = studio.routes_and_titles()
  var album = Album {
    portraits: by_crown(moved.portraits, studio.portraits),
    routes: by_crown(blinks.routes, studio_routes),
    studio_titles,
  }

  album.join(by_crown(original.portraits, Map()))
  album
}

fn by_crown<T: Copy + Owned>(numbered: Map<Int, T>, studio: Map<Design, T>) -> Map<CrownId, T> {
  claim every number: Int {
    identical(result.get(:numbered(number)), numbered.get(number))
  }

  claim every design: Design { identical(result.get(:studio(design)), studio.get(design)) }

  var found = Map<CrownId, T>()
  for number, value in numbered { found[:numbered(number)] = value }
  for design, value in studio { found[:studio(design)] = value }
  found
}

fn OldStudio.routes_and_titles(self) -> (Map<Design, List<Size>>, Map<Design, Text>) {
  claim every design: Design {
    result.0.get(design) == @half_made.get(design)?.route
      and result.1.get(design) == @half_made.get(design)?.title
  }

  var routes = Map<Design, List<Size>>(), titles = Map<Design, Text>()
  for design, half_made in @half_made {
    routes[design] = half_made.route
    titles[design] = half_made.title
  }

  (routes, titles)
}
