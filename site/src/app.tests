import test_tabs { css, open_tab }

test "the lake is painted, with a gray boulder in it" with test_tabs {
  tab = open_tab("/")
  boulder = tab.color_at(css("#original"), 170.0, 530.0)
  expect boulder.r == boulder.g and boulder.g == boulder.b and 84 < boulder.r < 200
}
