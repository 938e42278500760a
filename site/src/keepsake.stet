// What the page saves: one portrait, or one crown's blinks, at a time. No tab ever has to write
// what another has earned, so none can write over it. These types are saved, so their form can't
// change.
import json { Json }
import ./album { Album }
import ./commissions { Commission, CrownId }
import ./game { Game }
import ./old_tabs { Replaced }
import ./portrait { Portrait }
import ./riverbank { spelling }

pub data HalfMade { title: Text, route: List<Size> }
pub HalfMade is Json

pub type Deed = won(Portrait) | blinked(HalfMade, replaces: Replaced)
pub Deed is Json

// `since` is when the portrait was won, or the blinks were begun.
pub type Keepsake { pub readonly crown: CrownId, pub readonly deed: Deed, pub since: Moment }
  // A numbered crown's portrait has that number, and a studio crown's has none.
  claim if @deed is :won(portrait) { portrait.number == @crown.number() }

pub Keepsake is Json { is_saved = true }

// Returns none until the crown is won.
pub fn Keepsake.of_portrait(game: Game, commission: Commission, now: Moment) -> Keepsake? {
  claim match Portrait.earned_by(game, commission) {
    some(portrait) => result is some(it) and it.crown == commission.id and it.deed == :won(portrait)
    none => result is none
  }

  Keepsake {
    crown: commission.id,
    deed: :won(try Portrait.earned_by(game, commission)),
    since: now,
  }
}

pub fn Keepsake.of_blinks(
  game: Game,
  commission: Commission,
  earlier: Album,
  now: Moment,
) -> Keepsake {
  claim result.crown == commission.id
  claim result.deed is :blinked(half_made, replaces)
    and (half_made.title, half_made.route) == (commission.title, game.route_to_keep())
    and replaces.value == earlier.route(commission.id)

  half_made = HalfMade { title: commission.title, route: game.route_to_keep() }
  Keepsake {
    crown: commission.id,
    deed: :blinked(half_made, Replaced.found_in(earlier, commission.id)),
    since: now,
  }
}

// Each score has a name of its own, so that a worse portrait can't take a better one's place.
pub fn Keepsake.name(self) -> Text {
  crown = match @crown {
    :numbered(number) => "{number}"
    :studio(design) =>
      "{spelling(design.start.crown)}-{spelling(design.start.flock)}-{spelling(design.wanted)}"
  }

  match @deed {
    :won(portrait) => "{crown}/won-in-{portrait.blinks}"
    :blinked(_, _) => "{crown}/blinks"
  }
}

// A crown that's finished, or back at its start, usually needs nothing saved.
pub fn Keepsake.is_blank(self) -> Bool {
  @deed is :blinked(half_made, replaces) and half_made.route.is_empty() and replaces.is_nothing()
}

fn Keepsake.add_to(self, edit album: Album) {
  claim every other: CrownId {
    other == @crown
      or (album.portraits.get(other) == (old album).portraits.get(other)
        and album.route(other) == (old album).route(other))
  }

  claim album.portraits.get(@crown) == match @deed {
    :won(portrait) if not (old album).has_as_good(@crown, portrait.blinks) => some(portrait)
    else => (old album).portraits.get(@crown)
  }

  claim album.route(@crown) == @route_after((old album).route(@crown))

  match @deed {
    :won(portrait) => album.add(@crown, portrait)
    :blinked(half_made, replaces) => {
      if replaces.is_overtaken_by(album.route(@crown)) { return }
      album.keep_blinks(@crown, half_made.route, half_made.title)
    }
  }
}

spec fn Keepsake.route_after(self, earlier: [Size]) -> [Size] {
  match @deed {
    :blinked(half_made, replaces) if earlier.is_empty() or earlier == replaces.value =>
      half_made.route
    else => earlier
  }
}

// What earlier versions saved, with these added in turn.
pub fn gather(earlier: Album, keepsakes: [Keepsake]) -> Album {
  // No portrait is lost or made worse, whatever else was saved and in whatever order.
  claim every crown: CrownId {
    if earlier.portraits.get(crown) is some(portrait) { result.has_as_good(crown, portrait.blinks) }
  }

  claim every keepsake in keepsakes {
    if keepsake.deed is :won(portrait) { result.has_as_good(keepsake.crown, portrait.blinks) }
  }

  // None is made up, or moved to another crown.
  claim every crown: CrownId {
    result.portraits.get(crown) == earlier.portraits.get(crown)
      or any keepsake in keepsakes { keepsake.is_portrait(crown, result.portraits.get(crown)) }
  }

  // A crown's blinks depend on no other crown's keepsakes.
  claim every crown: CrownId {
    result.route(crown) == route_through(keepsakes, crown, earlier.route(crown))
  }

  var album = earlier
  for keepsake in keepsakes { keepsake.add_to(edit album) }
  album
}

spec fn Keepsake.is_portrait(self, crown: CrownId, portrait: Portrait?) -> Bool {
  @crown == crown and @deed is :won(own) and portrait == own
}

spec fn route_through(keepsakes: [Keepsake], crown: CrownId, earlier: [Size]) -> [Size] {
  last = keepsakes.last() else return earlier
  before = route_through(keepsakes[..keepsakes.size - 1], crown, earlier)
  if last.crown == crown { last.route_after(before) } else { before }
}
