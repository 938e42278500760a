// The portraits and blinks in the browser's storage, which every tab shares.
import json
import storage
import widgets/toasts
import ./commissions { Commission }
import ./game { Game }
import ./keepsake { Keepsake, gather }
import ./old_forms { OldBlinks, OldPortraits, OldStudio, album_of }
import ./words

// Earlier versions of the page saved everything in these, which are now only read.
live first_album = storage.slot("crown-of-butterflies.album", OldPortraits {})
live second_album = storage.slot("crown-of-butterflies.album", OldPortraits {}, area: :unsent)
live unfinished = storage.slot("crown-of-butterflies.unfinished", OldBlinks {}, area: :unsent)
live studio = storage.slot("crown-of-butterflies.studio", OldStudio {}, area: :unsent)

live earlier = album_of(@first_album.value, @second_album.value, @unfinished.value, @studio.value)

// A browser has no lock on its storage, so each keepsake has a key of its own. They're in the area
// `:unsent`, since only that outlasts a crash.
const prefix = "crown-of-butterflies.keepsake/"

// These are by key, and include what couldn't be saved.
var keepsakes = read_all()

// The keys that couldn't be saved, and what the browser had under each at the time.
var unsaved = Map<Text, Text?>()
var has_warned = false

var opened_at = Clock.now()

live other_tabs = storage.watch(prefix, on.outside_change: read_again())

pub live album = gather(@earlier, @keepsakes.values().sorted_by(keepsake => keepsake.since))

// A crash's portraits come back as another tab's would, so only their dates tell them apart. One
// that's dated in the future was won before the clock was put back.
pub fn was_won_before_opening(number: Int) -> Bool {
  now = Clock.now()
  older = @keepsakes.values().filter(keepsake => not @opened_at < keepsake.since <= now)
  gather(@earlier, older).portraits.has(:numbered(number))
}

// Saves the crown's blinks, and its portrait if it's won.
pub fn keep(game: Game, commission: Commission) {
  // A tab that was frozen may not have heard of another's saves.
  read_again()
  now = Clock.now()
  var blinks = Keepsake.of_blinks(game, commission, @earlier, now)

  // A half-made crown keeps its place in the album, and a portrait its title.
  if @keepsakes.get(key_of(blinks)) is some(begun) { blinks.since = begun.since }
  put(blinks)
  if Keepsake.of_portrait(game, commission, now) is some(won) and not @keepsakes.has(key_of(won)) {
    put(won)
  }

  save_the_rest()
  if not @unsaved.is_empty() and not @has_warned {
    @has_warned = true
    toasts.show(words.unsaved, kind: :error, duration: 0s)
  }
}

fn key_of(keepsake: Keepsake) -> Text { prefix + keepsake.name() }

fn put(keepsake: Keepsake) {
  key = key_of(keepsake)
  if keepsake.is_blank() { _ = @keepsakes.swap_remove(key) } else { @keepsakes[key] = keepsake }
  @unsaved[key] = Storage.get(:unsent, key)
}

// Saves whatever there's room for. If another tab has used a key meanwhile, it has later blinks or
// the same score, so that stands.
pub fn save_the_rest() {
  var refused = Map<Text, Text?>(), has_saved = false
  for key, found in @unsaved {
    if Storage.get(:unsent, key) != found { continue }
    text = @keepsakes.get(key).map(keepsake => json.encode(keepsake))
    if not Storage.set(:unsent, key, text) {
      refused[key] = found
    } else if text is not none {
      has_saved = true
    }
  }

  if has_saved and refused.is_empty() { @has_warned = false }
  @unsaved = refused
}

fn read_again() {
  save_the_rest()
  var found = read_all()
  for key, _ in @unsaved {
    if @keepsakes.get(key) is some(own) { found[key] = own } else { _ = found.swap_remove(key) }
  }

  @keepsakes = found
}

fn read_all() -> Map<Text, Keepsake> {
  var found = Map<Text, Keepsake>()
  for key in Storage.keys(:unsent) {
    if key.starts_with(prefix) and read(key) is some(keepsake) { found[key] = keepsake }
  }

  found
}

fn read(key: Str) -> Keepsake? { json.try_decode<Keepsake>(try Storage.get(:unsent, key)) }
