import test_tabs { css, open_tab }

test "shaded stones are drawn darker than sunny ones" with test_tabs {
  tab = open_tab("/")
  shaded = tab.color_at(css("canvas"), 100.0, 300.0)
  sunny = tab.color_at(css("canvas"), 850.0, 500.0)
  expect shaded.r < sunny.r - 40
}
