import test_tabs { css, wait }
import ./helpers { heading, open_game, skip_to, tally }

with test_tabs

test "a key that's held down makes one blink, whether or not it wins, and does nothing more" {
  set_time_limit(120s)

  // After a pause, the key's first repeat comes when the scramble is over and any portrait is open.
  (key, is_on_button, is_flock_held, pause) = each(
    ("space", false, true, 0s),
    ("space", true, true, 0s),
    ("enter", true, true, 0s),
    ("space", false, false, 4s),
  )

  (place, portraits) = each((0, 0), (3, 1))
  tab = open_game()
  if is_flock_held { tab.press("f") }
  skip_to(tab, place)
  if is_on_button { tab.focus("Blink") }
  tab.key_down(key)
  wait(pause)
  for _ in 0..20 {
    wait(200ms)
    tab.key_repeat(key)
  }

  tab.key_up(key)
  wait(4s)
  expect heading(tab) == "No. 1 First Light" and tally(tab)[1] == "1"
  expect tab.count(css("dialog.portrait")) == portraits
}
