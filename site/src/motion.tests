import test_tabs { wait }
import ./helpers { closest, open_game }

with test_tabs

test "each pair of fliers takes its turn in the glow" {
  tab = open_game()
  for pair in ["YW", "WY", "YB", "BO", "OW", "YW", "YW"] {
    expect closest(tab) == pair
    wait(1.6s)
  }
}

test "the flock waits while the tab is hidden" {
  tab = open_game()
  wait(200ms)
  tab.hide()
  wait(5s)
  tab.show()
  wait(200ms)
  expect closest(tab) == "YW"
}
