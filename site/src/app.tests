import test_tabs { css, open_tab, wait }

with test_tabs

test "the bubble is painted in the middle of its canvas" {
  tab = open_tab("/")
  wait(100ms)
  expect tab.color_at(css("canvas"), 340.0, 300.0).a > 200
  expect tab.color_at(css("canvas"), 5.0, 5.0).a == 0
}
