// What comes back after a crash of the browser. test/crash.mjs kills a real Chromium.
import test_tabs { BrowserTab, wait }
import ./helpers {
  after_a_crash, blink_at, crown, follow_link, heading, hurry_through, open_album, open_game,
  put_back_saves, read_album, shuffled_trio, tally, win_with,
}
import ./old_texts { open_earlier_version }

with test_tabs

test "whatever the page saves, but for the sound, is where a crash can't take it" {
  tab = open_game()
  always(
    () => tab.stored_keys(:local) == ["crown-of-butterflies.sound"]
      and tab.stored_keys(:session).is_empty(),
    () => {
      win_with(tab, [0, 3])
      tab.click("Play again")
      win_with(tab, [3])
      tab.click("Next crown")
      for control in ["Undo", "Start over", "Hint", "Hold"] {
        blink_at(tab, 0)
        tab.click(control)
      }
    },
  )
  expect not tab.stored_keys(:unsent).is_empty()
}

test "a portrait outlasts a crash of the browser" {
  tab = open_game()
  win_with(tab, [3])
  restarted = after_a_crash(tab)
  expect open_album(restarted).totals == "1 portrait, 3 stars"
}

fn two_won_and_one_begun() -> BrowserTab {
  tab = open_game()
  for _ in 0..2 {
    hurry_through(tab, [3])
    tab.click("Next crown")
  }

  hurry_through(tab, [3])
  tab
}

test "after a crash, the bare address comes to the half-made crown, and a link stays on its own" {
  (address, shown, counts) = each<(Text, Text, List<Text>)>(
    ("/", "No. 3 Twins", ["6 of 7", "1"]),
    ("/?crown=1", "No. 1 First Light", ["5 of 7", "0"]),
  )

  crashed = two_won_and_one_begun()
  restarted = open_game(address, browser: "restarted")
  put_back_saves(crashed, restarted)
  wait(2s)
  expect heading(restarted) == shown and tally(restarted)[..2] == counts
  expect restarted.address() == address
}

test "however it's opened, a page whose saves come back late ends up as if they'd been there" {
  set_time_limit(120s)
  crashed = if each(false, true) { open_earlier_version("/") } else { two_won_and_one_begun() }
  impossible = "/?from=WWWWWWW&flock=BOG&to=BBBBBBB"
  for address in ["/", "/?crown=0", "/?crown=3", "/?from=W", impossible, shuffled_trio] {
    for delay in [0s, 1s] {
      follow_link(crashed, address)
      restarted = open_game(address, browser: "{address} after {delay}")
      wait(delay)
      put_back_saves(crashed, restarted)
      wait(1s)
      expect (heading(restarted), tally(restarted), crown(restarted), restarted.address())
        == (heading(crashed), tally(crashed), crown(crashed), crashed.address())
      restarted.close()
    }
  }
}

test "saves that come back late don't move a player who has blinked or chosen a crown" {
  set_time_limit(120s)
  (controls, pause) = each<(List<Text>, Duration)>(
    (["Blink"], 0s),
    (["Blink"], 3s),
    (["Blink", "Undo"], 0s),
    (["Album", "Play First Light"], 0s),
  )

  crashed = two_won_and_one_begun()
  restarted = open_game(browser: "restarted")
  for control in controls { restarted.click(control) }
  wait(pause)
  put_back_saves(crashed, restarted)
  wait(3s)
  expect heading(restarted) == "No. 1 First Light"
}

test "saves that come back late leave the album open, and the right crown behind it" {
  crashed = two_won_and_one_begun()
  restarted = open_game(browser: "restarted")
  restarted.click("Album")
  put_back_saves(crashed, restarted)
  expect read_album(restarted).totals == "2 portraits, 6 stars"
  restarted.press("escape")
  expect heading(restarted) == "No. 3 Twins"
}

test "a crown that's won in another tab doesn't move a page that's already open" {
  (idle, other) = (open_game(), open_game())
  hurry_through(other, [3])
  expect heading(idle) == "No. 1 First Light" and open_album(idle).totals == "1 portrait, 3 stars"
}
