import test_tabs { css }
import ./helpers { attributes, open_game }

with test_tabs

test "each species has four wings of its own color" {
  tab = open_game("/?crown=1000")
  for (name, fill) in [
    ("white", "#fffdf4"), ("sulphur", "#ffd92e"), ("purplewing", "#9b4fe0"),
    ("malachite", "#4fe08a"), ("julia", "#ff6a1f"), ("morpho", "#1f9bff"),
  ] {
    expect tab.count(css(".specimen [data-species={name}] path[fill='{fill}']")) == 4
  }
}

test "each rank is written on its own perch" {
  tab = open_game()
  ranks = ".guide li:nth-child(1) text"
  (xs, ys) = (attributes(tab, ranks, "x"), attributes(tab, ranks, "y"))
  expect xs.map(x => x.to_float() else panic("not a number"))
    == [-156.0, -166.0, -101.0, 0.0, 101.0, 166.0]
  expect ys.map(y => y.to_float() else panic("not a number"))
    == [71.0, -41.0, -121.0, -149.0, -121.0, -41.0]
}
