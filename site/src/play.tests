import test_tabs { css, wait }
import ./helpers {
  blink_at, closest, crown, finish_scramble, flock, heading, open_game, tally, win_with,
}

with test_tabs

test "a hint doesn't outlast Undo or Start over, and can't be asked for in a scramble" {
  tab = open_game()
  for control in ["Undo", "Start over"] {
    blink_at(tab, 4)
    tab.click("Hint")
    expect tab.count(css(".star")) == 2
    tab.click(control)
    expect tab.count(css(".star")) == 0 and helpers.status(tab).starts_with("Blink, and")
  }

  for key in ["space", "h"] { tab.press(key) }
  finish_scramble(tab)
  expect tally(tab)[1] == "1" and tab.count(css(".star")) == 0
}

test "without a link, the page opens the first crown that has no portrait" {
  win_with(open_game(), [3])
  expect heading(open_game()) == "No. 2 The Quarrel"
}

test "the portrait doesn't replace an album that was opened just after the winning blink" {
  tab = open_game()
  blink_at(tab, 3)
  tab.click("Album")
  wait(2s)
  expect tab.is_visible("1 portrait, 3 stars")
}

test "the flock waits while the tab is hidden" {
  tab = open_game()
  wait(200ms)
  tab.hide()
  wait(5s)
  tab.show()
  wait(200ms)
  expect closest(tab) == "YW"
}

test "holding Space down blinks only once" {
  tab = open_game()
  tab.key_down("space")
  finish_scramble(tab)
  tab.key_repeat("space")
  finish_scramble(tab)
  expect tally(tab)[1] == "1"
}

test "Space on a button presses that button, and doesn't blink" {
  tab = open_game()
  tab.press_in("Hold", "space")
  finish_scramble(tab)
  expect tab.attribute("Hold", "aria-pressed") == "true" and tally(tab)[1] == "0"
}

test "whatever the page saves, but for the sound, is where a crash can't take it" {
  tab = open_game()
  always(
    () => tab.stored_keys(:local) == ["crown-of-butterflies.sound"]
      and tab.stored_keys(:session).is_empty(),
    () => {
      win_with(tab, [0, 3])
      tab.click("Play again")
      win_with(tab, [3])
      tab.click("Next crown")
      for control in ["Undo", "Start over", "Hint", "Hold"] {
        blink_at(tab, 0)
        tab.click(control)
      }
    },
  )
  expect not tab.stored_keys(:unsent).is_empty()
}

test "a crown that's half made outlasts a reload, and its blinks can still be undone" {
  tab = open_game()
  for leader in [0, 4] { blink_at(tab, leader) }
  tab.reload()
  expect tally(tab)[1] == "2" and crown(tab) == "WYWYWYO" and flock(tab) == "WWYBYW"
  tab.click("Undo")
  expect tally(tab)[1] == "1" and crown(tab) == "YYWYWYW" and flock(tab) == "WWYBOW"
}
