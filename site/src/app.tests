import test_tabs { css, wait }
import ./helpers { open_page, skip }

with test_tabs

test "the first screen has sky above and grass below" {
  tab = open_page()
  sky = tab.color_at(css("canvas"), 2.0, 2.0)
  grass = tab.color_at(css("canvas"), 2.0, tab.bounding_box(css("canvas")).height * 0.7)
  expect sky.b > sky.g > sky.r
  expect grass.g > grass.r > grass.b
}

test "the page fits a phone and a tablet" {
  tab = open_page()
  skip(tab)
  for width in [340, 390, 700, 1030] {
    tab.resize(width, 800)
    expect not tab.overflows_horizontally(css("html"))
    expect not tab.overflows_horizontally(css(".gauges"))
  }
}

test "on a phone, letting it roll brings the picture back into sight" {
  tab = open_page()
  tab.resize(390, 700)
  tab.click("Lemon")
  expect tab.bounding_box(css("canvas")).y < -100.0
  tab.click("Let it roll")
  wait(1s)
  expect tab.bounding_box(css("canvas")).y >= 0.0
}

test "nothing that's pressed at random breaks the page" {
  set_time_limit(180s)
  open_page().run_random_steps(60)
}
