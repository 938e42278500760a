import random
import test_tabs { BrowserTab, css }
import ./helpers { attributes, follow_link, hurry_through, open_game, tally }

with test_tabs

fn totals(tab: BrowserTab) -> Text {
  tab.click("Album")
  tab.texts(css(".album header p")).join("")
}

test "after a save has failed and another tab has saved, the next save keeps both tabs' portraits" {
  set_time_limit(120s)
  first = open_game("/?crown=1")
  first.set_storage_full(true)
  hurry_through(first, [3])
  first.click("Dismiss")
  first.set_storage_full(false)
  second = open_game("/?crown=2")
  hurry_through(second, [3])
  second.close()
  first.click("Next crown")
  for control in ["Album", "Play Twins"] { first.click(control) }
  hurry_through(first, [3, 3])
  first.click("Next crown")
  hurry_through(first, [5, 3, 2])
  first.reload()
  expect totals(first) == "4 portraits, 12 stars"
}

// Each is won by [3] for three stars, or by [0, 3] for two.
table Goal     | title: Str    | address: Str {
  first_light  | "First Light" | "/?crown=1"
  quarrel      | "The Quarrel" | "/?crown=2"
  studio_light | "A"           | "/?from=WYWYWYW&flock=YWYBOW&to=BYWYWYO&title=A"
  studio_row   | "C"           | "/?from=WYWWWYW&flock=YWOBGW&to=BYWGWYW&title=C"
}

table Attempt | route: List<Int> | stars: Int | blinks_kept: Int {
  at_par      | [3]              | 3          | 0
  over_par    | [0, 3]           | 2          | 0
  half_made   | [0]              | 0          | 1
  taken_back  | []               | 0          | 0
}

fn attempt(tab: BrowserTab, goal: Goal, how: Attempt) {
  follow_link(tab, goal.address)
  tab.press("r")
  hurry_through(tab, how.route)
}

fn saved_texts(tab: BrowserTab) -> Map<Text, Text?> {
  Map.of(tab.stored_keys(:unsent), key => (copy key, tab.stored(:unsent, key)))
}

// The tabs are in separate browsers, so that neither sees what the other saves until this is
// called. Then their writes land in this order, as they would in one browser.
fn land_writes(tabs: [BrowserTab], edit landed: Map<Text, Text?>) {
  before = copy landed
  for tab in tabs {
    now = saved_texts(tab)
    for key in before.keys() + now.keys() {
      text = now.get(key) else none
      if text != (before.get(key) else none) { landed[key] = text }
    }
  }

  for tab in tabs {
    for key, text in landed {
      if tab.stored(:unsent, key) != text { tab.store(:unsent, key, text) }
    }
  }
}

test "whatever two tabs do, unseen by each other or with no room, every best score and blink is kept" {
  set_time_limit(120s)
  var rng = random.new(each(1..=6)), landed = Map<Text, Text?>()
  var stars = Map<Goal, Int>(), blinks = Map<Goal, Int>()
  tabs = [open_game(browser: "one"), open_game(browser: "other")]
  for _ in 0..5 {
    goals = tabs.map(_ => Goal.all[rng.below(4)])
    is_full = rng.below(2) == 0
    tabs[0].set_storage_full(is_full)
    for at, goal in goals {
      // There's no right answer for different blinks on one crown, so there both tabs win.
      how = Attempt.all[rng.below(if goals[0] == goals[1] { 2 } else { 4 })]
      attempt(tabs[at], goal, how)
      stars[goal] = max(stars.get(goal) else 0, how.stars)
      blinks[goal] = how.blinks_kept
    }

    land_writes(if rng.below(2) == 0 { tabs } else { tabs.reversed() }, edit landed)
    if is_full {
      // Its next save is a blink on some other crown.
      tabs[0].set_storage_full(false)
      tabs[0].press("escape")
      for control in ["Album", "Play Twins", "Blink"] { tabs[0].click(control) }
      helpers.finish_scramble(tabs[0])
      land_writes(tabs, edit landed)
    }

    for goal, count in blinks {
      follow_link(tabs[1], goal.address)
      expect (goal, tally(tabs[1])[1]) == (goal, "{count}")
    }

    tabs[1].click("Album")
    earned = Goal.all.filter(goal => (stars.get(goal) else 0) > 0)
    expect portraits(tabs[1]).sorted()
      == earned.map(goal => "See {goal.title}, {stars[goal]} stars").sorted()
  }
}

// The album's portraits, with the numbered crowns' first.
fn portraits(tab: BrowserTab) -> List<Text> {
  attributes(tab, ".album > .tiles .earned", "aria-label")
    + attributes(tab, ".studio-crowns .earned", "aria-label")
}
