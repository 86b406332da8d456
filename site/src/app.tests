import test_tabs { css, open_tab, wait }

with test_tabs

test "the first screen has sky above and grass below" {
  tab = open_tab("/")
  wait(100ms)
  sky = tab.color_at(css("canvas"), 2.0, 2.0)
  grass = tab.color_at(css("canvas"), 2.0, tab.bounding_box(css("canvas")).height * 0.7)
  expect sky.b > sky.g > sky.r
  expect grass.g > grass.r > grass.b
}
