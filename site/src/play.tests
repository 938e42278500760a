import random
import test_tabs { BrowserTab, css, wait }
import ./commissions { commissions }
import ./helpers {
  after_a_crash, blink_at, closest, copy_of_first_light, crown, finish_scramble, flock, heading,
  hurry_through, open_game, open_link, read_album, skip_to, tally, untitled_trio, win_with,
}
import ./riverbank { Riverbank }

with test_tabs

test "a hint doesn't outlast Undo or Start over, and can't be asked for in a scramble" {
  tab = open_game()
  for control in ["Undo", "Start over"] {
    blink_at(tab, 4)
    tab.click("Hint")
    expect tab.count(css(".star")) == 2
    tab.click(control)
    expect tab.count(css(".star")) == 0 and helpers.status(tab).starts_with("Blink, and")
  }

  for key in ["space", "h"] { tab.press(key) }
  finish_scramble(tab)
  expect tally(tab)[1] == "1" and tab.count(css(".star")) == 0
}

test "without a link, the page opens the first crown that has no portrait" {
  win_with(open_game(), [3])
  expect heading(open_game()) == "No. 2 The Quarrel"
}

test "the portrait doesn't replace an album that was opened just after the winning blink" {
  tab = open_game()
  blink_at(tab, 3)
  tab.click("Album")
  wait(2s)
  expect read_album(tab).totals == "1 portrait, 3 stars"
}

test "the flock waits while the tab is hidden" {
  tab = open_game()
  wait(200ms)
  tab.hide()
  wait(5s)
  tab.show()
  wait(200ms)
  expect closest(tab) == "YW"
}

test "holding Space down blinks only once" {
  tab = open_game()
  tab.key_down("space")
  finish_scramble(tab)
  tab.key_repeat("space")
  finish_scramble(tab)
  expect tally(tab)[1] == "1"
}

test "a key that's held down makes one blink, whether or not it wins, and does nothing more" {
  (key, is_on_button) = each(("space", false), ("space", true), ("enter", true))
  (place, portraits) = each((0, 0), (3, 1))
  tab = open_game()
  tab.press("f")
  skip_to(tab, place)
  if is_on_button { tab.focus("Blink") }
  tab.key_down(key)
  for _ in 0..20 {
    wait(200ms)
    tab.key_repeat(key)
  }

  tab.key_up(key)
  wait(4s)
  expect heading(tab) == "No. 1 First Light" and tally(tab)[1] == "1"
  expect tab.count(css("dialog.portrait")) == portraits
}

test "however soon the portrait is opened and closed, it doesn't come back" {
  tab = open_game()
  skip_to(tab, 3)
  blink_at(tab, 3)
  wait(each(0ms, 300ms, 1s))
  if tab.count(css("dialog")) == 0 { tab.click("Portrait") }
  tab.press("escape")
  wait(2s)
  expect tab.count(css("dialog")) == 0
}

test "Space on a button presses that button, and doesn't blink" {
  tab = open_game()
  tab.press_in("Hold", "space")
  finish_scramble(tab)
  expect tab.attribute("Hold", "aria-pressed") == "true" and tally(tab)[1] == "0"
}

test "whatever the page saves, but for the sound, is where a crash can't take it" {
  tab = open_game()
  always(
    () => tab.stored_keys(:local) == ["crown-of-butterflies.sound"]
      and tab.stored_keys(:session).is_empty(),
    () => {
      win_with(tab, [0, 3])
      tab.click("Play again")
      win_with(tab, [3])
      tab.click("Next crown")
      for control in ["Undo", "Start over", "Hint", "Hold"] {
        blink_at(tab, 0)
        tab.click(control)
      }
    },
  )
  expect not tab.stored_keys(:unsent).is_empty()
}

test "a crown that's half made outlasts a reload, and its blinks can still be undone" {
  tab = open_game()
  for leader in [0, 4] { blink_at(tab, leader) }
  tab.reload()
  expect tally(tab)[1] == "2" and crown(tab) == "WYWYWYO" and flock(tab) == "WWYBYW"
  tab.click("Undo")
  expect tally(tab)[1] == "1" and crown(tab) == "YYWYWYW" and flock(tab) == "WWYBOW"
}

// One blink can finish the first of these, and each has a flock of a different size.
table Choice  | number: Int {
  first_light | 1
  marigold    | 5
  two_violets | 4
}

type Step = blink(Size) | undo | start_over | choose(Choice) | reload | other_tab

// Each round makes a blink, then another or takes some back, and then leaves in some way. The last
// steps come back to each crown in turn.
fn session(seed: Int) -> List<Step> {
  choices = Choice.all.map(choice => Step.choose(choice))
  exits = choices + [:reload, :other_tab]
  var rng = random.new(seed), steps = List<Step>()
  for _ in 0..8 {
    changes: List<Step> = [:blink(Size(rng.below(5))), :undo, :start_over]
    steps.push(:blink(Size(rng.below(5))))
    steps.push(changes[rng.below(changes.size)])
    steps.push(exits[rng.below(exits.size)])
  }

  steps + [:blink(0)] + choices
}

test "a crown keeps its blinks until the player finishes it or takes them back" {
  set_time_limit(120s)
  var tab = open_game("/?crown=4"), spare = open_game("/?crown=4"), spare_number = 4
  var number = 4, routes = Map<Int, List<Size>>()
  spare.hide()
  for step in session(each(1..=4)) {
    request = commissions()[number - 1].request
    edit route = routes.get_or_insert(number, [])
    match step {
      :blink(leader) => {
        skip_to(tab, leader)
        blink_at(tab, leader)
        route.push(leader)
        if request.start.after(route).crown == request.wanted {
          wait(1s)
          tab.click("Play again")
          route.clear()
        }
      }
      :undo => {
        tab.press("z")
        _ = route.pop()
      }
      :start_over => {
        tab.press("r")
        route.clear()
      }
      :choose(choice) => {
        tab.click("Album")
        tab.click(css(".tile:nth-child({choice.number})"))
        if tab.count(css("dialog.portrait")) == 1 { tab.click("Play again") }
        number = choice.number
      }
      :reload => tab.reload()
      :other_tab => {
        (tab, spare) = (spare, tab)
        (number, spare_number) = (spare_number, number)
        spare.hide()
        tab.show()
      }
    }

    expect_blinks(tab, number, routes.get(number) else [])
  }

  expect_blinks(after_a_crash(tab), number, routes.get(number) else [])
}

// The tab shows this crown just as these blinks leave it.
fn expect_blinks(tab: BrowserTab, number: Int, route: [Size]) {
  expect tally(tab)[1] == "{route.size}"
  expect Riverbank.spelled(crown(tab), flock(tab))
    == commissions()[number - 1].request.start.after(route)
}

test "blinks on another crown in another tab disturb neither a scramble nor a finished crown" {
  (first, second) = (open_game("/?crown=1"), open_game("/?crown=4"))
  first.click("Blink")
  second.click("Blink")
  for tab in [first, second] { finish_scramble(tab) }
  expect tally(first)[1] == "1" and tally(second)[1] == "1"
  win_with(first, [3])
  second.click("Undo")
  expect tally(first) == ["7 of 7", "2", "1"]
}

test "when nothing can be saved, blinks and portraits still last for the visit" {
  tab = open_game()
  tab.set_storage_full(true)
  win_with(tab, [3])
  expect tab.is_visible("Your changes couldn't be saved on this device.")
  for control in ["Dismiss", "Next crown"] { tab.click(control) }
  blink_at(tab, 0)
  expect not tab.is_visible("Dismiss")
  for control in ["Album", "Play Twins", "Album", "Play The Quarrel"] { tab.click(control) }
  win_with(tab, [3])
  for control in ["Next crown", "Album"] { tab.click(control) }
  expect read_album(tab).totals == "2 portraits, 5 stars"
}

test "a studio crown gets hints, and one that's asked for during the search comes when it's over" {
  tab = open_link(untitled_trio)
  hurry_through(tab, [0, 2])
  for control in ["Undo", "Hint"] { tab.click(control) }
  expect helpers.status(tab) == "Looking for the best pair…" and tab.count(css(".star")) == 0
  wait(100ms)
  expect helpers.status(tab).starts_with("Blink for the starred") and tab.count(css(".star")) == 2
}

test "a studio crown gets both warnings, and neither outlasts its position" {
  (address, route, warning) = each<(Text, List<Int>, Text)>(
    (copy_of_first_light, [2], "The Sulphur on the left crest will never"),
    ("/?from=YWWYWWY&flock=OBBOOG&to=WYOBOYW", [0, 0, 5], "No blinks can make the crown"),
  )

  tab = open_link(address)
  hurry_through(tab, route)
  expect helpers.status(tab).starts_with(warning) and tab.is_disabled("Hint")
  tab.click("Undo")
  expect tab.count(css(".hopeless, .spoiled")) == 0 and not tab.is_disabled("Hint")
}
