import test_tabs { BrowserTab, css, role, wait }
import ./helpers { closest, crown, flock, heading, hurry_through, open_game, tally }
import ./riverbank { Riverbank, spelling }
import ./species { Species }

with test_tabs

fn open_studio(address: Str) -> BrowserTab {
  tab = open_game(address)
  tab.click("Studio")
  wait(100ms)
  tab
}

fn choose(tab: BrowserTab, picker: Str, option: Str) {
  tab.click(picker)
  tab.click(role(:option, option))
}

// The letters of the butterflies that these pickers show.
fn picked(tab: BrowserTab, pickers: Str) -> Text {
  spelling(
    tab.texts(css("{pickers} .picker")).map(
      title => Species.all.first_where(kind => kind.title == title) else panic("no such species")
    )
  )
}

fn riverbank(tab: BrowserTab) -> Text { "{picked(tab, ".perches")} {picked(tab, ".fliers")}" }

fn arrange(tab: BrowserTab, perched: Str, flying: Str) {
  bank = Riverbank.spelled(perched, flying)
  while picked(tab, ".fliers").size > flying.size { tab.click("Remove a flier") }
  while picked(tab, ".fliers").size < flying.size { tab.click("Add a flier") }
  for perch in Perch.all {
    choose(tab, "On the {perch.title}", bank.sitter(perch).title)
  }

  for place, flier in bank.flock { choose(tab, "Flier {place + 1}", flier.title) }
}

test "the studio opens on the start of the crown, and closing it leaves the game as it was" {
  tab = open_game("/?crown=6")
  hurry_through(tab, [2])
  before = (crown(tab), flock(tab), closest(tab), tab.address())
  tab.press("s")
  expect riverbank(tab) == "WYWYWYW BWGBGB"
  arrange(tab, "BOGPYWB", "YPO")
  wait(5s)
  tab.click("Close")
  expect (crown(tab), flock(tab), closest(tab), tab.address()) == before and tally(tab)[1] == "1"
}

test "a flock has from three to seven fliers" {
  tab = open_studio("/?crown=12")
  expect tab.is_disabled("Add a flier") and not tab.is_disabled("Remove a flier")
  tab.focus("Remove a flier")
  for _ in 0..6 { tab.press("enter") }
  expect riverbank(tab) == "OWPWPWO BBP" and tab.is_disabled("Remove a flier")
  tab.focus("Add a flier")
  for _ in 0..6 { tab.press("enter") }
  expect riverbank(tab) == "OWPWPWO BBPWWWW"
}

test "edits last until another crown is begun" {
  tab = open_studio("/?crown=6")
  arrange(tab, "BOGPYWB", "YPOWGBB")
  for control in ["Close", "Album", "Play Emerald Wings", "Studio"] { tab.click(control) }
  expect riverbank(tab) == "BOGPYWB YPOWGBB"
  for control in ["Close", "Album", "Play Twins", "Album", "Play Emerald Wings", "Studio"] {
    tab.click(control)
  }

  expect riverbank(tab) == "WYWYWYW BWGBGB"
}
