// The ways in which the player goes to another crown.
import router
import ./background
import ./commissions { Commission, CrownId }
import ./link
import ./moves
import ./opening
import ./overlay { Trial }
import ./play
import ./saves
import ./shuffle { design_of, shuffled }
import ./wild { numbered }

pub fn begin(take commission: Commission) {
  router.replace(link.address(commission.id, commission.title))
  opening.note_choice()
  overlay.close()
  moves.take_up(commission)
}

// After a studio crown, or past the last that a link can name, the numbers start again.
pub fn begin_after(id: CrownId) {
  if id is :numbered(number) {
    next = saves.album.first_missing(number + 1)
    if next <= link.highest_number { return begin(numbered(next)) }
  }

  begin(opening.first_without_portrait())
}

// Takes up a crown from the album, which doesn't keep the blinks that show that it can be made.
pub fn return_to(id: CrownId, title: Str) {
  match id {
    :numbered(number) => begin(numbered(number))
    :studio(_) if id == play.commission.id => begin(Commission { ..play.commission, title })
    :studio(design) => overlay.show(:trial(Trial { design, title, is_from_link: false }))
  }
}

// Begins this crown with its fliers in another order. Returns false, and does nothing, if there's
// none to offer.
pub fn begin_shuffled(id: CrownId, title: Str) -> Bool {
  seed = Random.below(Int.max_value())
  request = (await background.run(() => shuffled(design_of(id), seed))) else return false
  begin(Commission.from_studio(request, title))
  true
}
