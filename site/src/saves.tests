// What one tab saves, and what it does when it can't. See two_tabs, recovery and old_saves too.
import random
import test_tabs { BrowserTab, css, wait }
import ./commissions { commissions }
import ./helpers {
  after_a_crash, blink_at, crown, flock, follow_link, heading, hurry_through, open_album, open_game,
  read_album, skip_to, tally, trio, trio_route, win_with,
}
import ./riverbank { Riverbank }

with test_tabs

// Each key that the page has saved, and its text as far as the date. Players' browsers hold these,
// so they can't change.
const saved_form: List<(Text, Text)> = [
  (
    "crown-of-butterflies.keepsake/1/won-in-2",
    `{"crown":{"numbered":1},"deed":{"won":{"number":1,"title":"First Light","light":"dawn",`
      + `"crown":["morpho","sulphur","white","sulphur","white","sulphur","julia"],`
      + `"blinks":2,"par":1}},`,
  ),
  (
    "crown-of-butterflies.keepsake/3/blinks",
    `{"crown":{"numbered":3},"deed":{"blinked":[{"title":"Twins","route":[3]},[]]},`,
  ),
  (
    "crown-of-butterflies.keepsake/WWWWWWW-BOG-BWWGWWO/won-in-3",
    `{"crown":{"studio":{"start":{`
      + `"crown":["white","white","white","white","white","white","white"],`
      + `"flock":["morpho","julia","malachite"]},`
      + `"wanted":["morpho","white","white","malachite","white","white","julia"]}},`
      + `"deed":{"won":{"title":"Trio","light":"noon",`
      + `"crown":["morpho","white","white","malachite","white","white","julia"],`
      + `"blinks":3,"par":3}},`,
  ),
]

fn saved_without_dates(tab: BrowserTab) -> List<(Text, Text)> {
  tab.stored_keys(:unsent)
    .map(key => (copy key, copy (tab.stored(:unsent, key) else "").cut_text(`"since":`).0))
}

test "what's saved keeps its keys and its form" {
  set_time_limit(120s)
  tab = open_game()
  plays: List<(Text, List<Int>)> = [("/?crown=1", [0, 3]), (trio, trio_route), ("/?crown=3", [3])]
  for (address, route) in plays {
    follow_link(tab, address)
    hurry_through(tab, route)
  }

  expect saved_without_dates(tab) == saved_form
}

test "saves in that form open in a new tab, whose own reach the tab that was there before" {
  first = open_game("/?crown=3")
  for (key, text) in saved_form {
    first.store(:unsent, key, text + `"since":"2027-01-09T09:00:00Z"}`)
  }

  second = open_game()
  expect heading(second) == "No. 2 The Quarrel"
    and open_album(second).totals == "2 portraits, 5 stars"
  second.click("Play Twins")
  expect tally(second)[1] == "1"
  hurry_through(second, [3])
  expect open_album(first).totals == "3 portraits, 8 stars"
}

test "a crown that's half made outlasts a reload, and its blinks can still be undone" {
  tab = open_game()
  for leader in [0, 4] { blink_at(tab, leader) }
  tab.reload()
  expect tally(tab)[1] == "2" and crown(tab) == "WYWYWYO" and flock(tab) == "WWYBYW"
  tab.click("Undo")
  expect tally(tab)[1] == "1" and crown(tab) == "YYWYWYW" and flock(tab) == "WWYBOW"
}

// One blink can finish the first of these, and each has a flock of a different size.
table Choice  | number: Int {
  first_light | 1
  marigold    | 5
  two_violets | 4
}

type Step = blink(Size) | undo | start_over | choose(Choice) | reload | other_tab

// Each round makes a blink, then another or takes some back, and then leaves in some way. The last
// steps come back to each crown in turn.
fn session(seed: Int) -> List<Step> {
  choices = Choice.all.map(choice => Step.choose(choice))
  exits = choices + [:reload, :other_tab]
  var rng = random.new(seed), steps = List<Step>()
  for _ in 0..8 {
    changes: List<Step> = [:blink(Size(rng.below(5))), :undo, :start_over]
    steps.push(:blink(Size(rng.below(5))))
    steps.push(changes[rng.below(changes.size)])
    steps.push(exits[rng.below(exits.size)])
  }

  steps + [:blink(0)] + choices
}

test "a crown keeps its blinks until the player finishes it or takes them back" {
  set_time_limit(120s)
  var tab = open_game("/?crown=4"), spare = open_game("/?crown=4"), spare_number = 4
  var number = 4, routes = Map<Int, List<Size>>()
  spare.hide()
  for step in session(each(1..=4)) {
    request = commissions()[number - 1].request
    edit route = routes.get_or_insert(number, [])
    match step {
      :blink(leader) => {
        skip_to(tab, leader)
        blink_at(tab, leader)
        route.push(leader)
        if request.start.after(route).crown == request.wanted {
          wait(1s)
          tab.click("Play again")
          route.clear()
        }
      }
      :undo => {
        tab.press("z")
        _ = route.pop()
      }
      :start_over => {
        tab.press("r")
        route.clear()
      }
      :choose(choice) => {
        tab.click("Album")
        tab.click(css(".tile:nth-child({choice.number})"))
        if tab.count(css("dialog.portrait")) == 1 { tab.click("Play again") }
        number = choice.number
      }
      :reload => tab.reload()
      :other_tab => {
        (tab, spare) = (spare, tab)
        (number, spare_number) = (spare_number, number)
        spare.hide()
        tab.show()
      }
    }

    expect_blinks(tab, number, routes.get(number) else [])
  }

  expect_blinks(after_a_crash(tab), number, routes.get(number) else [])
}

// The tab shows this crown just as these blinks leave it.
fn expect_blinks(tab: BrowserTab, number: Int, route: [Size]) {
  expect tally(tab)[1] == "{route.size}"
  expect Riverbank.spelled(crown(tab), flock(tab))
    == commissions()[number - 1].request.start.after(route)
}

test "a keepsake that can't be read counts as empty, and costs no other" {
  tab = open_game()
  hurry_through(tab, [3])
  [key] = tab.stored_keys(:unsent) else panic("a finished crown should have just one key")
  tab.click("Next crown")
  hurry_through(tab, [3])
  tab.store(:unsent, key, `{"crown": 7`)
  tab.visit("/")
  expect heading(tab) == "No. 1 First Light" and open_album(tab).totals == "1 portrait, 3 stars"
  tab.press("escape")
  hurry_through(tab, [3])
  tab.reload()
  expect open_album(tab).totals == "2 portraits, 6 stars"
}

test "when nothing can be saved, blinks and portraits still last for the visit" {
  tab = open_game()
  tab.set_storage_full(true)
  win_with(tab, [3])
  expect tab.is_visible("Your changes couldn't be saved on this device.")
  for control in ["Dismiss", "Next crown"] { tab.click(control) }
  blink_at(tab, 0)
  expect not tab.is_visible("Dismiss")
  for control in ["Album", "Play Twins", "Album", "Play The Quarrel"] { tab.click(control) }
  win_with(tab, [3])
  for control in ["Next crown", "Album"] { tab.click(control) }
  expect read_album(tab).totals == "2 portraits, 5 stars"
}

test "the page says once that it can't save, and again only if it has saved in between" {
  tab = open_game("/?crown=4")
  var notices = List<Int>()
  for is_full in [true, true, false, true] {
    tab.set_storage_full(is_full)
    hurry_through(tab, [0])
    tab.click("Undo")
    notices.push(tab.count("Dismiss"))
    if tab.is_visible("Dismiss") { tab.click("Dismiss") }
  }

  expect notices == [1, 0, 0, 1]
}

test "any save brings a portrait that couldn't be saved with it" {
  tab = open_game()
  tab.set_storage_full(true)
  hurry_through(tab, [3])
  tab.click("Next crown")
  tab.set_storage_full(false)
  if each(false, true) { tab.click("Sound") } else { hurry_through(tab, [0]) }
  tab.reload()
  expect open_album(tab).totals == "1 portrait, 3 stars"
}

test "after a save has failed and another tab has saved, the next save keeps both tabs' portraits" {
  set_time_limit(120s)
  first = open_game("/?crown=1")
  first.set_storage_full(true)
  hurry_through(first, [3])
  first.click("Dismiss")
  first.set_storage_full(false)
  second = open_game("/?crown=2")
  hurry_through(second, [3])
  second.close()
  first.click("Next crown")
  for control in ["Album", "Play Twins"] { first.click(control) }
  hurry_through(first, [3, 3])
  first.click("Next crown")
  hurry_through(first, [5, 3, 2])
  first.reload()
  expect open_album(first).totals == "4 portraits, 12 stars"
}

test "blinks that couldn't be saved give way to later ones from another tab" {
  (first, second) = (open_game("/?crown=4"), open_game("/?crown=4"))
  first.set_storage_full(true)
  hurry_through(first, [0])
  first.set_storage_full(false)
  hurry_through(second, [5, 3])
  expect tally(first)[1] == "2" and crown(first) == crown(second)
  for control in ["Album", "Play Twins"] { first.click(control) }
  hurry_through(first, [3])
  first.visit("/?crown=4")
  expect tally(first)[1] == "2" and tally(second)[1] == "2"
}
