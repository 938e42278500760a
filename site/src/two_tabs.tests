// What two tabs see of each other's saves. test/two_windows.mjs tries it in a real Chromium.
import random
import test_tabs { BrowserTab, wait }
import ./helpers {
  blue_moon, copy_of_first_light, crown, finish_scramble, follow_link, heading, hurry_through,
  open_album, open_game, open_link, read_album, tally, win_with,
}
import ./old_texts { old_album, old_album_key, old_portrait }

with test_tabs

test "portraits that are earned in two tabs at once both reach the album" {
  (first, second) = (open_game("/?crown=1"), open_game("/?crown=2"))
  win_with(first, [3])
  win_with(second, [3])
  first.press("escape")
  expect open_album(first).totals == "2 portraits, 6 stars"
}

test "studio portraits from two tabs at once add to an earlier version's album" {
  first = open_link(copy_of_first_light + "&title=One")
  second = open_link("/?from=WWWWWWW&flock=BOG&to=BWWWWWO&title=Two")
  first.store(:unsent, old_album_key, old_album([old_portrait(1, "First Light", 2, 1)]))
  helpers.skip_to(first, 3)
  for tab in [first, second] { tab.click("Blink") }
  wait(5s)
  first.press("escape")
  expect open_album(first).totals == "3 portraits, 8 stars"
    and first.is_visible("See First Light, 2 stars")
  expect read_album(first).studio.sorted() == ["See One, 3 stars", "See Two, 3 stars"]
}

test "two tabs on one studio crown follow each other, under their own titles" {
  (first, second) = (open_link(blue_moon + "&title=One"), open_link(blue_moon + "&title=Two"))
  hurry_through(first, [2])
  expect tally(second)[1] == "1" and crown(second) == crown(first) and heading(second) == "Two"
}

test "blinks on another crown in another tab disturb neither a scramble nor a finished crown" {
  (first, second) = (open_game("/?crown=1"), open_game("/?crown=4"))
  first.click("Blink")
  second.click("Blink")
  for tab in [first, second] { finish_scramble(tab) }
  expect tally(first)[1] == "1" and tally(second)[1] == "1"
  win_with(first, [3])
  second.click("Undo")
  expect tally(first) == ["7 of 7", "2", "1"]
}

test "a tab that hasn't heard of another's portrait takes it in at its own next save" {
  (tab, other) = (open_game("/?crown=3"), open_game("/?crown=1", browser: "other"))
  hurry_through(other, [3])
  for key, text in saved_texts(other) { tab.store(:unsent, key, text, is_heard: false) }
  hurry_through(tab, [3])
  expect open_album(tab).totals == "1 portrait, 3 stars"
}

// Each is won by [3] for three stars, or by [0, 3] for two.
table Goal     | title: Str    | address: Str {
  first_light  | "First Light" | "/?crown=1"
  quarrel      | "The Quarrel" | "/?crown=2"
  studio_light | "A"           | "/?from=WYWYWYW&flock=YWYBOW&to=BYWYWYO&title=A"
  studio_row   | "C"           | "/?from=WYWWWYW&flock=YWOBGW&to=BYWGWYW&title=C"
}

table Attempt | route: List<Int> | stars: Int | blinks_kept: Int {
  at_par      | [3]              | 3          | 0
  over_par    | [0, 3]           | 2          | 0
  half_made   | [0]              | 0          | 1
  taken_back  | []               | 0          | 0
}

fn attempt(tab: BrowserTab, goal: Goal, how: Attempt) {
  follow_link(tab, goal.address)
  tab.press("r")
  hurry_through(tab, how.route)
}

fn saved_texts(tab: BrowserTab) -> Map<Text, Text?> {
  Map.of(tab.stored_keys(:unsent), key => (copy key, tab.stored(:unsent, key)))
}

// The tabs are in separate browsers, so that neither sees what the other saves until this is
// called. Then their writes land in this order, as they would in one browser.
fn land_writes(tabs: [BrowserTab], edit landed: Map<Text, Text?>) {
  before = copy landed
  for tab in tabs {
    now = saved_texts(tab)
    for key in before.keys() + now.keys() {
      text = now.get(key) else none
      if text != (before.get(key) else none) { landed[key] = text }
    }
  }

  for tab in tabs {
    for key, text in landed {
      if tab.stored(:unsent, key) != text { tab.store(:unsent, key, text) }
    }
  }
}

test "whatever two tabs do, unseen by each other or with no room, every best score and blink is kept" {
  set_time_limit(120s)
  var rng = random.new(each(1..=6)), landed = Map<Text, Text?>()
  var stars = Map<Goal, Int>(), blinks = Map<Goal, Int>()
  tabs = [open_game(browser: "one"), open_game(browser: "other")]
  for _ in 0..5 {
    goals = tabs.map(_ => Goal.all[rng.below(4)])
    is_full = rng.below(2) == 0
    tabs[0].set_storage_full(is_full)
    for at, goal in goals {
      // There's no right answer for different blinks on one crown, so there both tabs win.
      how = Attempt.all[rng.below(if goals[0] == goals[1] { 2 } else { 4 })]
      attempt(tabs[at], goal, how)
      stars[goal] = max(stars.get(goal) else 0, how.stars)
      blinks[goal] = how.blinks_kept
    }

    land_writes(if rng.below(2) == 0 { tabs } else { tabs.reversed() }, edit landed)
    if is_full {
      // Its next save is a blink on some other crown.
      tabs[0].set_storage_full(false)
      tabs[0].press("escape")
      for control in ["Album", "Play Twins", "Blink"] { tabs[0].click(control) }
      helpers.finish_scramble(tabs[0])
      land_writes(tabs, edit landed)
    }

    for goal, count in blinks {
      follow_link(tabs[1], goal.address)
      expect (goal, tally(tabs[1])[1]) == (goal, "{count}")
    }

    shown = open_album(tabs[1])
    earned = Goal.all.filter(goal => (stars.get(goal) else 0) > 0)
    expect (shown.numbered + shown.studio.filter(label => label.starts_with("See "))).sorted()
      == earned.map(goal => "See {goal.title}, {stars[goal]} stars").sorted()
  }
}
