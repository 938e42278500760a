// What earlier versions of the page saved. It's spelled out here, and not made from the page's
// types, so that a change to those can't change it too.
import test_tabs { BrowserTab }
import ./helpers { follow_link, open_game }

pub const old_album_key = "crown-of-butterflies.album"
pub const old_blinks_key = "crown-of-butterflies.unfinished"
pub const old_studio_key = "crown-of-butterflies.studio"

table saved_name(letter: u8) -> Str {
  'W'  => "white"
  'Y'  => "sulphur"
  'P'  => "purplewing"
  'G'  => "malachite"
  'O'  => "julia"
  else => "morpho"
}

fn array(items: [Text]) -> Text { "[" + items.join(",") + "]" }

fn butterflies(letters: Str) -> Text {
  array(letters.bytes.map(letter => `"` + saved_name(letter) + `"`))
}

fn portrait_fields(title: Str, crown: Str, blinks: Int, par: Int) -> Text {
  `"title":"`
    + title
    + `","light":"dawn","crown":`
    + butterflies(crown)
    + ",\"blinks\":{blinks},\"par\":{par}"
}

// One entry of an album.
pub fn old_portrait(
  number: Int,
  title: Str,
  blinks: Int,
  par: Int,
  crown: Str = "BYWYWYO",
) -> Text {
  "[{number},\{\"number\":{number},{portrait_fields(title, crown, blinks, par)}}]"
}

pub fn old_album(portraits: [Text]) -> Text { `{"portraits":` + array(portraits) + "}" }

// The blinks of one numbered crown.
pub fn old_blinks(number: Int, route: [Int]) -> Text {
  `{"routes":[[` + "{number},{array(route.map(leader => "{leader}"))}]]}"
}

// Trio's crown, with this flock.
fn trio_design(flock: Str) -> Text {
  `{"start":{"crown":`
    + butterflies("WWWWWWW")
    + `,"flock":`
    + butterflies(flock)
    + `},"wanted":`
    + butterflies("BWWGWWO")
    + "}"
}

// Trio has been won, and its crown has one blink with each of these flocks, under these titles.
pub fn old_studio(half_made: [(Text, Text)]) -> Text {
  won = "[{trio_design("BOG")},\{{portrait_fields("Trio", "BWWGWWO", 3, 3)}}]"
  begun = half_made.map(
    ((flock, title)) => "[" + trio_design(flock) + `,{"title":"` + title + `","route":[0]}]`
  )
  `{"portraits":[` + won + `],"half_made":` + array(begun) + "}"
}

// As the version before keepsakes left it, after crown 1 and Trio were won, with one blink made on
// crown 3 and one on Trio's shuffle.
pub fn open_earlier_version(address: Str) -> BrowserTab {
  tab = open_game()
  tab.store(:unsent, old_album_key, old_album([old_portrait(1, "First Light", 1, 1)]))
  tab.store(:unsent, old_studio_key, old_studio([("BGO", "Trio")]))
  tab.store(:unsent, old_blinks_key, old_blinks(3, [3]))
  follow_link(tab, address)
  tab
}
