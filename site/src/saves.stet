// The portraits and blinks in the browser's storage, which every tab shares.
import json
import storage
import widgets/toasts
import ./commissions { Commission }
import ./game { Game }
import ./keepsake { Keepsake, gather }
import ./old_saves
import ./words

// A browser has no lock on its storage, so each keepsake has a key of its own. They're in the area
// `:unsent`, since only that outlasts a crash.
const prefix = "crown-of-butterflies.keepsake/"

// These are by key, and include what couldn't be saved.
var keepsakes = read_all()

// A change to one of those that hasn't reached the browser yet. It may only be written over the
// text that the browser had when the change was made.
data PendingWrite { text_before: Text? }

// These are by key too. One stays here for as long as the browser refuses it.
var pending = Map<Text, PendingWrite>()
var has_warned = false

var opened_at = Clock.now()

live other_tabs = storage.watch(prefix, on.outside_change: read_again())

pub live album = gather(old_saves.album, @keepsakes.values().sorted_by(keepsake => keepsake.since))

// A crash's portraits come back as another tab's would, so only their dates tell them apart. One
// that's dated in the future was won before the clock was put back.
pub fn was_won_before_opening(number: Int) -> Bool {
  now = Clock.now()
  older = @keepsakes.values().filter(keepsake => not @opened_at < keepsake.since <= now)
  gather(old_saves.album, older).portraits.has(:numbered(number))
}

// Saves the crown's blinks, and its portrait if it's won.
pub fn keep(game: Game, commission: Commission) {
  // A tab that was frozen may not have heard of another's saves.
  read_again()
  now = Clock.now()
  var blinks = Keepsake.of_blinks(game, commission, old_saves.album, now)

  // A half-made crown keeps its place in the album, and a portrait its title.
  if @keepsakes.get(key_of(blinks)) is some(begun) { blinks.since = begun.since }
  put(blinks)
  if Keepsake.of_portrait(game, commission, now) is some(won) and not @keepsakes.has(key_of(won)) {
    put(won)
  }

  write_pending()
  if not @pending.is_empty() and not @has_warned {
    @has_warned = true
    toasts.show(words.unsaved, kind: :error, duration: 0s)
  }
}

fn key_of(keepsake: Keepsake) -> Text { prefix + keepsake.name() }

fn put(keepsake: Keepsake) {
  key = key_of(keepsake)
  if keepsake.is_blank() { _ = @keepsakes.swap_remove(key) } else { @keepsakes[key] = keepsake }
  @pending[key] = PendingWrite { text_before: Storage.get(:unsent, key) }
}

// Saves whatever there's room for. If another tab has used a key meanwhile, it has later blinks or
// the same score, so that stands.
pub fn write_pending() {
  var refused = Map<Text, PendingWrite>(), has_saved = false
  for key, write in @pending {
    if Storage.get(:unsent, key) != write.text_before { continue }
    text = @keepsakes.get(key).map(keepsake => json.encode(keepsake))
    if not Storage.set(:unsent, key, text) {
      refused[key] = write
    } else if text is not none {
      has_saved = true
    }
  }

  if has_saved and refused.is_empty() { @has_warned = false }
  @pending = refused
}

// Takes in what other tabs have saved, and keeps this tab's own changes that are still pending.
fn read_again() {
  write_pending()
  var found = read_all()
  for key, _ in @pending {
    if @keepsakes.get(key) is some(own) { found[key] = own } else { _ = found.swap_remove(key) }
  }

  @keepsakes = found
}

fn read_all() -> Map<Text, Keepsake> {
  var found = Map<Text, Keepsake>()
  for key in Storage.keys(:unsent) {
    if key.starts_with(prefix) and read(key) is some(keepsake) { found[key] = keepsake }
  }

  found
}

fn read(key: Str) -> Keepsake? { json.try_decode<Keepsake>(try Storage.get(:unsent, key)) }
