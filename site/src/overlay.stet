// The dialog that's open over the game, if there is one.
import ./commissions { CrownId }
import ./design { Design }
import ./link
import ./play
import ./portrait { Portrait }

// A studio crown that's to be played, once the page has made it by blinks.
pub data Trial { design: Design, title: Text, is_from_link: Bool }

pub type Overlay = portrait(CrownId, Portrait) | album | studio | help | trial(Trial)

pub var shown: Overlay? = match link.opened() {
  :studio(design, title) => :trial(Trial { design, title, is_from_link: true })
  else => none
}

pub fn show(overlay: Overlay) { @shown = overlay }

pub fn close() { @shown = none }

// Does nothing unless the crown that's being played is won.
pub fn show_portrait() {
  earned = Portrait.earned_by(play.game, play.commission) else return
  @shown = :portrait(play.commission.id, earned)
}

// The player gets a moment with the finished crown before the portrait covers it.
pub action present_portrait() {
  restart if running

  await sleep(700ms)
  if @shown is none { show_portrait() }
}
