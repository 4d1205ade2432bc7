import test_tabs { css, open_tab }

with test_tabs

test "the orchard is painted under a blue sky" {
  tab = open_tab("/")
  sky = tab.color_at(css("#orchard"), 5.0, 2.0)
  expect sky.a == 255 and sky.b > sky.g and sky.g > sky.r
}
