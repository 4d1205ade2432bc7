import test_tabs { css, open_tab }

with test_tabs

test "the land is painted in the season's colors" {
  tab = open_tab("/")
  sky = tab.color_at(css("#orchard"), 5.0, 2.0)
  expect sky.a == 255 and sky.b > sky.g and sky.g > sky.r
}
