// Which crown the page opens on.
import ./commissions { Commission }
import ./link
import ./saves
import ./wild { numbered }

// A studio crown's link has this behind it until its trial is over, and keeps it if that fails.
pub fn crown() -> Commission {
  if link.opened() is :numbered(number) { numbered(number) } else { first_without_portrait() }
}

pub fn first_without_portrait() -> Commission { numbered(saves.album.first_missing(1)) }

// Until the player blinks or chooses a crown, it's the page that has picked one.
pub var is_chosen = link.opened() is :numbered(_)

pub fn note_choice() { @is_chosen = true }
