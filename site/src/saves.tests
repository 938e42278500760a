import random
import test_tabs { BrowserTab, css, wait }
import ./helpers {
  crown, follow_link, heading, hurry_through, open_album, open_game, put_back_saves, read_album,
  shuffled_trio, tally,
}
import ./old_texts { old_blinks, old_blinks_key, open_earlier_version }

with test_tabs

test "after a save has failed and another tab has saved, the next save keeps both tabs' portraits" {
  set_time_limit(120s)
  first = open_game("/?crown=1")
  first.set_storage_full(true)
  hurry_through(first, [3])
  first.click("Dismiss")
  first.set_storage_full(false)
  second = open_game("/?crown=2")
  hurry_through(second, [3])
  second.close()
  first.click("Next crown")
  for control in ["Album", "Play Twins"] { first.click(control) }
  hurry_through(first, [3, 3])
  first.click("Next crown")
  hurry_through(first, [5, 3, 2])
  first.reload()
  expect open_album(first).totals == "4 portraits, 12 stars"
}

// Each is won by [3] for three stars, or by [0, 3] for two.
table Goal     | title: Str    | address: Str {
  first_light  | "First Light" | "/?crown=1"
  quarrel      | "The Quarrel" | "/?crown=2"
  studio_light | "A"           | "/?from=WYWYWYW&flock=YWYBOW&to=BYWYWYO&title=A"
  studio_row   | "C"           | "/?from=WYWWWYW&flock=YWOBGW&to=BYWGWYW&title=C"
}

table Attempt | route: List<Int> | stars: Int | blinks_kept: Int {
  at_par      | [3]              | 3          | 0
  over_par    | [0, 3]           | 2          | 0
  half_made   | [0]              | 0          | 1
  taken_back  | []               | 0          | 0
}

fn attempt(tab: BrowserTab, goal: Goal, how: Attempt) {
  follow_link(tab, goal.address)
  tab.press("r")
  hurry_through(tab, how.route)
}

fn saved_texts(tab: BrowserTab) -> Map<Text, Text?> {
  Map.of(tab.stored_keys(:unsent), key => (copy key, tab.stored(:unsent, key)))
}

// The tabs are in separate browsers, so that neither sees what the other saves until this is
// called. Then their writes land in this order, as they would in one browser.
fn land_writes(tabs: [BrowserTab], edit landed: Map<Text, Text?>) {
  before = copy landed
  for tab in tabs {
    now = saved_texts(tab)
    for key in before.keys() + now.keys() {
      text = now.get(key) else none
      if text != (before.get(key) else none) { landed[key] = text }
    }
  }

  for tab in tabs {
    for key, text in landed {
      if tab.stored(:unsent, key) != text { tab.store(:unsent, key, text) }
    }
  }
}

test "whatever two tabs do, unseen by each other or with no room, every best score and blink is kept" {
  set_time_limit(120s)
  var rng = random.new(each(1..=6)), landed = Map<Text, Text?>()
  var stars = Map<Goal, Int>(), blinks = Map<Goal, Int>()
  tabs = [open_game(browser: "one"), open_game(browser: "other")]
  for _ in 0..5 {
    goals = tabs.map(_ => Goal.all[rng.below(4)])
    is_full = rng.below(2) == 0
    tabs[0].set_storage_full(is_full)
    for at, goal in goals {
      // There's no right answer for different blinks on one crown, so there both tabs win.
      how = Attempt.all[rng.below(if goals[0] == goals[1] { 2 } else { 4 })]
      attempt(tabs[at], goal, how)
      stars[goal] = max(stars.get(goal) else 0, how.stars)
      blinks[goal] = how.blinks_kept
    }

    land_writes(if rng.below(2) == 0 { tabs } else { tabs.reversed() }, edit landed)
    if is_full {
      // Its next save is a blink on some other crown.
      tabs[0].set_storage_full(false)
      tabs[0].press("escape")
      for control in ["Album", "Play Twins", "Blink"] { tabs[0].click(control) }
      helpers.finish_scramble(tabs[0])
      land_writes(tabs, edit landed)
    }

    for goal, count in blinks {
      follow_link(tabs[1], goal.address)
      expect (goal, tally(tabs[1])[1]) == (goal, "{count}")
    }

    shown = open_album(tabs[1])
    earned = Goal.all.filter(goal => (stars.get(goal) else 0) > 0)
    expect (shown.numbered + shown.studio.filter(label => label.starts_with("See "))).sorted()
      == earned.map(goal => "See {goal.title}, {stars[goal]} stars").sorted()
  }
}

test "the portraits and half-made crowns that an earlier version saved still open" {
  tab = open_earlier_version("/")
  expect heading(tab) == "No. 2 The Quarrel" and open_album(tab).totals == "2 portraits, 6 stars"
  expect tab.is_visible("See Trio, 3 stars") and tab.is_visible("Play Trio, half made")
  tab.click("Play Twins")
  expect tally(tab)[..2] == ["6 of 7", "1"]
}

test "blinks that an earlier version saved can be added to, taken back or finished, for good" {
  (address, rest) = each<(Text, List<Int>)>(("/?crown=3", [3]), (shuffled_trio, [0, 2]))
  (key, route, blinks) =
    each<(Text, List<Int>, Text)>(("f", [1], "2"), ("z", [], "0"), ("f", rest, "0"))
  tab = open_earlier_version(address)
  tab.press(key)
  hurry_through(tab, route)
  follow_link(tab, address)
  expect tally(tab)[1] == blinks
}

test "blinks still arrive from a tab that has an earlier version" {
  tab = open_earlier_version("/?crown=3")
  tab.click("Undo")
  tab.store(:unsent, old_blinks_key, old_blinks(3, [3, 0]))
  expect tally(tab)[1] == "2"
  tab.click("Undo")
  tab.reload()
  expect tally(tab)[..2] == ["6 of 7", "1"]
}

test "blinks that couldn't be saved give way to later ones from another tab" {
  (first, second) = (open_game("/?crown=4"), open_game("/?crown=4"))
  first.set_storage_full(true)
  hurry_through(first, [0])
  first.set_storage_full(false)
  hurry_through(second, [5, 3])
  expect tally(first)[1] == "2" and crown(first) == crown(second)
  for control in ["Album", "Play Twins"] { first.click(control) }
  hurry_through(first, [3])
  first.visit("/?crown=4")
  expect tally(first)[1] == "2" and tally(second)[1] == "2"
}

test "any save brings a portrait that couldn't be saved with it" {
  tab = open_game()
  tab.set_storage_full(true)
  hurry_through(tab, [3])
  tab.click("Next crown")
  tab.set_storage_full(false)
  if each(false, true) { tab.click("Sound") } else { hurry_through(tab, [0]) }
  tab.reload()
  expect open_album(tab).totals == "1 portrait, 3 stars"
}

test "the page says once that it can't save, and again only if it has saved in between" {
  tab = open_game("/?crown=4")
  var notices = List<Int>()
  for is_full in [true, true, false, true] {
    tab.set_storage_full(is_full)
    hurry_through(tab, [0])
    tab.click("Undo")
    notices.push(tab.count("Dismiss"))
    if tab.is_visible("Dismiss") { tab.click("Dismiss") }
  }

  expect notices == [1, 0, 0, 1]
}

test "a keepsake that can't be read counts as empty, and costs no other" {
  tab = open_game()
  hurry_through(tab, [3])
  [key] = tab.stored_keys(:unsent) else panic("a finished crown should have just one key")
  tab.click("Next crown")
  hurry_through(tab, [3])
  tab.store(:unsent, key, `{"crown": 7`)
  tab.visit("/")
  expect heading(tab) == "No. 1 First Light" and open_album(tab).totals == "1 portrait, 3 stars"
  tab.press("escape")
  hurry_through(tab, [3])
  tab.reload()
  expect open_album(tab).totals == "2 portraits, 6 stars"
}

test "the album has studio crowns in the order that they were first won or begun" {
  set_time_limit(120s)
  tab = open_game()
  attempts: List<(Text, Attempt)> = [
    ("YWYBOW", :over_par), ("WWYBOW", :at_par), ("YWYBOW", :at_par),
    ("YYYBOW", :half_made), ("WWWBOW", :half_made), ("YYYBOW", :half_made),
  ]

  for (flock, how) in attempts {
    follow_link(tab, "/?from=WYWYWYW&flock={flock}&to=BYWYWYO&title={flock}")
    hurry_through(tab, how.route)
  }

  tab.visit("/")
  expect open_album(tab).studio == [
    "See YWYBOW, 3 stars",
    "See WWYBOW, 3 stars",
    "Play YYYBOW, half made",
    "Play WWWBOW, half made",
  ]
}

test "a tab that hasn't heard of another's portrait takes it in at its own next save" {
  (tab, other) = (open_game("/?crown=3"), open_game("/?crown=1", browser: "other"))
  hurry_through(other, [3])
  for key, text in saved_texts(other) { tab.store(:unsent, key, text, is_heard: false) }
  hurry_through(tab, [3])
  expect open_album(tab).totals == "1 portrait, 3 stars"
}

fn two_won_and_one_begun() -> BrowserTab {
  tab = open_game()
  for _ in 0..2 {
    hurry_through(tab, [3])
    tab.click("Next crown")
  }

  hurry_through(tab, [3])
  tab
}

test "after a crash, the bare address comes to the half-made crown, and a link stays on its own" {
  (address, shown, counts) = each<(Text, Text, List<Text>)>(
    ("/", "No. 3 Twins", ["6 of 7", "1"]),
    ("/?crown=1", "No. 1 First Light", ["5 of 7", "0"]),
  )

  crashed = two_won_and_one_begun()
  restarted = open_game(address, browser: "restarted")
  put_back_saves(crashed, restarted)
  wait(2s)
  expect heading(restarted) == shown and tally(restarted)[..2] == counts
  expect restarted.address() == address
}

test "however it's opened, a page whose saves come back late ends up as if they'd been there" {
  set_time_limit(120s)
  crashed = if each(false, true) { open_earlier_version("/") } else { two_won_and_one_begun() }
  impossible = "/?from=WWWWWWW&flock=BOG&to=BBBBBBB"
  for address in ["/", "/?crown=0", "/?crown=3", "/?from=W", impossible, shuffled_trio] {
    for delay in [0s, 1s] {
      follow_link(crashed, address)
      restarted = open_game(address, browser: "{address} after {delay}")
      wait(delay)
      put_back_saves(crashed, restarted)
      wait(1s)
      expect (heading(restarted), tally(restarted), crown(restarted), restarted.address())
        == (heading(crashed), tally(crashed), crown(crashed), crashed.address())
      restarted.close()
    }
  }
}

test "saves that come back late don't move a player who has blinked or chosen a crown" {
  set_time_limit(120s)
  (controls, pause) = each<(List<Text>, Duration)>(
    (["Blink"], 0s),
    (["Blink"], 3s),
    (["Blink", "Undo"], 0s),
    (["Album", "Play First Light"], 0s),
  )

  crashed = two_won_and_one_begun()
  restarted = open_game(browser: "restarted")
  for control in controls { restarted.click(control) }
  wait(pause)
  put_back_saves(crashed, restarted)
  wait(3s)
  expect heading(restarted) == "No. 1 First Light"
}

test "saves that come back late leave the album open, and the right crown behind it" {
  crashed = two_won_and_one_begun()
  restarted = open_game(browser: "restarted")
  restarted.click("Album")
  put_back_saves(crashed, restarted)
  expect read_album(restarted).totals == "2 portraits, 6 stars"
  restarted.press("escape")
  expect heading(restarted) == "No. 3 Twins"
}

test "a crown that's won in another tab doesn't move a page that's already open" {
  (idle, other) = (open_game(), open_game())
  hurry_through(other, [3])
  expect heading(idle) == "No. 1 First Light" and open_album(idle).totals == "1 portrait, 3 stars"
}
