import test_tabs { becomes_true, css, wait }
import ./helpers { open_page, skip, text_of }

with test_tabs

test "the example in README.md runs as it's shown there" {
  set_time_limit(120s)
  tab = open_page()
  tab.click("Let it roll")
  expect becomes_true(30s, () => tab.is_visible("Roll again"))
  expect text_of(tab, ".posts .number") == "5.0 s | 7.1 s | 10.1 s"
  expect text_of(tab, ".verdict h3") == "The farmer is baffled"
  expect text_of(tab, ".verdict p") == "The rails went up 28.0 cm. The center went down 20.2 cm."
  expect text_of(tab, ".rosettes .won b") == "Uphill"

  tab.click("Height at trestle 8")
  for key in ["shift+up", "up", "up"] { tab.press(key) }
  tab.click("Let it roll")
  expect becomes_true(15s, () => tab.count(css(".verdict")) == 1)
  expect text_of(tab, ".posts .number").ends_with(" | 10.2 s")
  expect text_of(tab, ".verdict p") == "The rails went up 40.0 cm. The center went down 8.2 cm."
  expect text_of(tab, ".rosettes .won b") == "Uphill | Lofty"
}

test "the first screen has sky above and grass below" {
  tab = open_page()
  sky = tab.color_at(css("canvas"), 2.0, 2.0)
  grass = tab.color_at(css("canvas"), 2.0, tab.bounding_box(css("canvas")).height * 0.7)
  expect sky.b > sky.g > sky.r
  expect grass.g > grass.r > grass.b
}

test "the page fits a phone and a tablet" {
  tab = open_page()
  skip(tab)
  for width in [340, 390, 700, 1030] {
    tab.resize(width, 800)
    expect not tab.overflows_horizontally(css("html"))
    expect not tab.overflows_horizontally(css(".gauges"))
  }
}

// At this moment both heights are going down, and the speed has three digits.
test "the gauges' longest figures don't run together, at any width" {
  tab = open_page("/?rails=beacon.top.0_10.-30_10.-30_40.-30_100.10_60.40_140.55_149.30_280")
  tab.click("Side view")
  tab.type("Time in the run", "100")
  wait(2500ms)
  for width in [320, 340, 360, 390, 640, 700, 1030] {
    tab.resize(width, 800)
    expect not tab.overflows_horizontally(css(".gauges"))
    boxes = List.filled_by(5, i => tab.bounding_box(css(".gauges dl > :nth-child({i + 1}) dd")))
    for i in 1..5 {
      (left, right) = (boxes[i - 1], boxes[i])
      expect (width, right.x - (left.x + left.width) >= 3.0) == (width, true)
    }
  }
}

test "on a phone, letting it roll brings the picture back into sight" {
  tab = open_page()
  tab.resize(390, 700)
  tab.click("Lemon")
  expect tab.bounding_box(css("canvas")).y < -100.0
  tab.click("Let it roll")
  wait(1s)
  expect tab.bounding_box(css("canvas")).y >= 0.0
}

test "nothing that's pressed at random breaks the page" {
  set_time_limit(180s)
  open_page().run_random_steps(60)
}

test "nothing that's pressed at random breaks the page while the lathe is open" {
  set_time_limit(180s)
  tab = open_page()
  tab.click("Your own")
  tab.run_random_steps(60)
}
