// What earlier versions of the page saved. It's read, and followed as an old tab adds to it, but
// it's never written.
import storage
import ./old_forms { OldBlinks, OldPortraits, OldStudio, album_of }

// The first version kept its portraits in the area `:local`, where a crash can lose the latest.
// Later ones moved to `:unsent`, with the same key, and left the originals where they were.
const album_key = "crown-of-butterflies.album"
live original_portraits = storage.slot(album_key, OldPortraits {}, area: :local)
live moved_portraits = storage.slot(album_key, OldPortraits {}, area: :unsent)

live numbered_blinks = storage.slot("crown-of-butterflies.unfinished", OldBlinks {}, area: :unsent)
live studio_crowns = storage.slot("crown-of-butterflies.studio", OldStudio {}, area: :unsent)

pub live album = album_of(
  @original_portraits.value, @moved_portraits.value, @numbered_blinks.value, @studio_crowns.value,
)
