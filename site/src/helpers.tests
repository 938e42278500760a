// Ways for a page test to read the picture, and to play.
import test_tabs { BrowserTab, css, wait }
import ./species { Species }

// The color letters of the butterflies in these groups, in the order that they're drawn.
pub fn letters(tab: BrowserTab, groups: Str) -> Text {
  var found = ""
  for nth in 1..=tab.count(css(groups)) {
    name =
      tab.attribute(css("{groups}:nth-child({nth} of {groups}) [data-species]"), "data-species")
    species = Species.from_name(name else "") else panic("that isn't a butterfly")
    found.push(species.letter)
  }

  found
}

pub fn crown(tab: BrowserTab) -> Text { letters(tab, ".perched") }
pub fn flock(tab: BrowserTab) -> Text { letters(tab, ".flying") }
pub fn closest(tab: BrowserTab) -> Text { letters(tab, ".closest") }

// "In place", "Blinks" and "Par".
pub fn tally(tab: BrowserTab) -> List<Text> { tab.texts(css(".tally dd")) }
