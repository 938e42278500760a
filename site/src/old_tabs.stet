// Whose blinks count, when a tab that still has an earlier version plays the same crown.
//
// Such a tab saves its blinks in the old forms, which today's page reads and never writes. So
// whenever today's page saves a crown's blinks, it notes the old ones that they replace. Today's
// blinks then stand until the old tab saves different ones.
import json { Json }
import ./album { Album }
import ./commissions { CrownId }

// The blinks that the old forms had for a crown, when today's page saved its own.
pub type Replaced = distinct List<Size>
pub Replaced is Json

pub fn Replaced.found_in(earlier: Album, crown: CrownId) -> Replaced {
  Replaced(earlier.route(crown))
}

// If there's something to replace, even a crown with no blinks has to be saved, or the old blinks
// would come back.
pub fn Replaced.is_nothing(self) -> Bool { @value.is_empty() }

// Whether an old tab has played the crown since, given the blinks that the old forms have now.
pub fn Replaced.is_overtaken_by(self, old_route: [Size]) -> Bool {
  not old_route.is_empty() and old_route != @value
}
