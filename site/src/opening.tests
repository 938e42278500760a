import test_tabs
import ./helpers { heading, hurry_through, open_game, win_with }

with test_tabs

test "without a link, the page opens the first crown that has no portrait" {
  win_with(open_game(), [3])
  expect heading(open_game()) == "No. 2 The Quarrel"
}

test "a link opens its crown, and one that names no crown opens the first" {
  expect heading(open_game("/?crown=9")) == "No. 9 Macaw"
  for nonsense in ["0", "-3", "nine", "", "9223372036854775807"] {
    expect heading(open_game("/?crown={nonsense}")) == "No. 1 First Light"
  }
}

test "Next crown passes over those that are won, and the bare address goes back to the first" {
  tab = open_game("/?crown=3")
  hurry_through(tab, [3, 3])
  tab.visit("/?crown=2")
  hurry_through(tab, [3])
  tab.click("Next crown")
  expect heading(tab) == "No. 4 Two Violets"
  tab.visit("/")
  expect heading(tab) == "No. 1 First Light"
}
