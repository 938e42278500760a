import test_tabs { css, open_tab }

test "the turtle has seven butterflies on its head, and the rest are flying" with test_tabs {
  tab = open_tab("/")
  expect tab.count(css(".perched")) == 7 and tab.count(css(".flying")) == 7
}
