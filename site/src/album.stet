// All that the player has earned or begun, for numbered and studio crowns alike. It's gathered from
// the saves and is never saved itself, so its shape is free to change.
import ./commissions { CrownId }
import ./design { Design }
import ./portrait { Portrait }

pub data Album {
  // Each crown's best portrait.
  portraits: Map<CrownId, Portrait> = Map(),
  // The blinks of each crown that's half made.
  routes: Map<CrownId, List<Size>> = Map(),
  // The studio crowns among those, in the order that they're shown, and what each was last called.
  studio_titles: Map<Design, Text> = Map(),
}

pub fn Album.add(edit self, crown: CrownId, portrait: Portrait) {
  // A numbered crown's portrait goes in under its own number, and a studio crown's under none.
  proved require portrait.number == crown.number()

  // A portrait keeps its place, and so its title, until its score is beaten.
  claim @portraits.get(crown) == match (old @portraits).get(crown) {
    some(best) if best.blinks <= portrait.blinks => best
    else => portrait
  }

  // Playing a crown again never costs the player a portrait or a better score.
  claim @has_as_good(crown, portrait.blinks)
  claim every other, earlier in old @portraits { @has_as_good(other, earlier.blinks) }

  claim every other: CrownId {
    other == crown or @portraits.get(other) == (old @portraits).get(other)
  }

  claim identical(self, Album { ..old self, portraits: @portraits })

  @keep_best(crown, portrait)
}

fn Album.keep_best(edit self, crown: CrownId, portrait: Portrait) {
  if @portraits.get(crown) is some(best) and best.blinks <= portrait.blinks { return }
  @portraits[crown] = portrait
}

// This album has a portrait of that crown, with a score that's at least as good.
pub spec fn Album.has_as_good(self, crown: CrownId, blinks: Size) -> Bool {
  @portraits.get(crown) is some(kept) and kept.blinks <= blinks
}

// Adds portraits that another album has already filed.
pub fn Album.join(edit self, others: Map<CrownId, Portrait>) {
  claim every crown, own in old @portraits { @has_as_good(crown, own.blinks) }
  claim every crown, added in others { @has_as_good(crown, added.blinks) }

  // A portrait is replaced only by a better score.
  claim every crown, own in old @portraits {
    @portraits.get(crown) is some(kept) and (kept == own or kept.blinks < own.blinks)
  }

  // It makes up no portrait or score, and moves none to another crown.
  claim every crown: CrownId {
    @portraits.get(crown) == (old @portraits).get(crown)
      or (others.has(crown) and @portraits.get(crown) == others.get(crown))
  }

  claim identical(self, Album { ..old self, portraits: @portraits })

  for crown, portrait in others { @keep_best(crown, portrait) }
}

pub fn Album.route(self, crown: CrownId) -> List<Size> { @routes.get(crown) else [] }

// A crown with no blinks isn't half made, and is forgotten.
pub fn Album.keep_blinks(edit self, crown: CrownId, route: [Size], title: Str) {
  claim @route(crown) == route
  claim every other: CrownId {
    other == crown or @routes.get(other) == (old @routes).get(other)
  }

  claim every design: Design {
    if crown != :studio(design) {
      @studio_titles.get(design) == (old @studio_titles).get(design)
    } else if route.is_empty() {
      not @studio_titles.has(design)
    } else {
      @studio_titles.get(design) == title
    }
  }

  claim identical(@portraits, old @portraits)

  if route.is_empty() {
    @routes.swap_remove(crown)
    if crown is :studio(design) { @studio_titles.swap_remove(design) }
  } else {
    @routes[crown] = route
    if crown is :studio(design) { @studio_titles[design] = title }
  }
}

pub fn Album.stars(self) -> Int { @portraits.values().sum(portrait => portrait.stars()) }

// The first numbered crown that has no portrait yet, counting from this one.
pub fn Album.first_missing(self, from: Int) -> Int {
  claim result >= from and not @portraits.has(:numbered(result))
  claim every skipped in from..result { @portraits.has(:numbered(skipped)) }

  var number = from
  while @portraits.has(:numbered(number)) { number += 1 }
  number
}
