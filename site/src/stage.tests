import test_tabs { BrowserTab, TestColor, css, wait }
import ./helpers { link_to, open_lane, open_page, skip, text_of }
import ./rules/samples { culvert_with }
import ./scene/brush { scatter }

with test_tabs

const path_color = TestColor { r: 194, g: 24, b: 91, a: 255 }
const scored_color = TestColor { r: 255, g: 197, b: 51, a: 255 }
const waiting_color = TestColor { r: 255, g: 253, b: 245, a: 255 }
const ink = TestColor { r: 51, g: 41, b: 31, a: 255 }

// The color that the side view has at a place, which is in meters.
fn color_at(tab: BrowserTab, x: F64, y: F64) -> TestColor {
  box = tab.bounding_box(css("canvas"))
  scale = min(box.width / 9.0, box.height / 4.3)
  tab.color_at(
    css("canvas"),
    box.width / 2.0 + (x - 3.5) * scale,
    box.height / 2.0 - (y - 0.05) * scale,
  )
}

// On the first lane at 3.5 m, the rails are 14 cm up and 101 apart, so the radius is 33.2 cm and
// the center is at 47.2. At 6.5 m they're 26 up and 179 apart, which puts it at 38.6.
test "the true path is drawn through the center, and only as far as the roller has come" {
  tab = open_page()
  tab.click("Side view")
  tab.type("Time in the run", "700")
  wait(2500ms)
  expect color_at(tab, 3.5, 0.472) == path_color and color_at(tab, 3.5, 0.42) != path_color
  expect color_at(tab, 6.5, 0.386) != path_color
  skip(tab)
  expect color_at(tab, 6.5, 0.386) == path_color
}

// The disks are 1.31 m above a slope that rises 25 cm in 7 m.
test "a post turns gold once the roller has passed it" {
  tab = open_page()
  tab.click("Side view")
  tab.type("Time in the run", "550")
  wait(2500ms)
  expect color_at(tab, 2.12, 1.38) == scored_color and color_at(tab, 6.62, 1.53) != scored_color
  skip(tab)
  expect color_at(tab, 6.62, 1.53) == scored_color
}

test "a post that's missed stays white on the canvas, and so do those after it" {
  tab = open_page()
  tab.press_in("Height at trestle 5", "down")
  skip(tab)
  expect color_at(tab, 2.12, 1.38) == scored_color
  expect color_at(tab, 4.12, 1.45) == waiting_color and color_at(tab, 6.62, 1.53) == waiting_color
}

// The last lane's fourth ribbon is at 54 cm, which is well clear of the rails as they're found.
test "a ribbon is drawn at the height that its post asks for" {
  tab = open_page()
  open_lane(tab, 8)
  tab.click("Side view")
  wait(2500ms)
  expect color_at(tab, 7.0, 0.54) == TestColor { r: 37, g: 99, b: 184, a: 255 }
}

// On a slope of 3 in 4 the log touches 18 cm ahead of its axle, where the rails are 13.5 cm up.
test "the point of contact is drawn where the roller really touches" {
  tab = open_page("/?rails=orchard.log.0_100.75_100.0_100.0_100.0_100.0_100.0_100.0_100")
  tab.click("Side view")
  wait(2500ms)
  expect color_at(tab, 0.18, 0.135) == ink and color_at(tab, 0.0, 0.0) != ink

  // The rolling circle passes there anyway, so look for the dot just inside it too.
  expect color_at(tab, 0.168, 0.151) == ink and color_at(tab, 0.0, 0.135) != ink
}

// Just past the middle of this run, it's at rest on rails that are 39.96 cm up.
test "the gauge rounds a climb down, as the verdict does" {
  tab = open_page("/?rails=orchard.cone.0_10.4_36.8_62.12_88.16_114.20_140.24_166.43_171")
  tab.click("Side view")
  tab.type("Time in the run", "528")
  expect tab.texts(css(".gauges dd")).first() == "up 39.9 cm"
}

// The radius goes from 57.35 cm to 9.12, while the rails rise 28.
test "the gauges show the rails going up and the center going down" {
  tab = open_page()
  expect tab.texts(css(".gauges dd")) == []
  tab.click("Side view")
  wait(2500ms)
  expect text_of(tab, ".gauges dd") == "level | level | 57.4 cm | 0 cm/s | 0 rpm"
  expect text_of(tab, ".energy li") == "Height 100% | Travel 0% | Spin 0% | Lost 0%"
  skip(tab)
  expect text_of(tab, ".gauges dd") == "up 28.0 cm | down 20.2 cm | 9.1 cm | 0 cm/s | 0 rpm"
  expect text_of(tab, ".energy li") == "Height 0% | Travel 0% | Spin 0% | Lost 100%"
}

test "the farmer scoffs, is baffled, and is left behind for the side view" {
  tab = open_page()
  expect text_of(tab, ".remark") == "Roll uphill? Nothing rolls uphill. Not on my land."
  tab.type("Time in the run", "600")
  expect text_of(tab, ".remark") == "That's uphill, that is!"
  tab.type("Time in the run", "1000")
  expect text_of(tab, ".remark") == "Well, I'll be blowed. It rolled uphill!"
  tab.click("Side view")
  expect text_of(tab, ".remark") == ""
}

// These figures are for 4.7 m, from integrating the equation of motion in steps of 0.01 mm.
test "in the middle of a run, the gauges and the roller agree with a separate model" {
  tab = open_page()
  tab.click("Side view")
  tab.type("Time in the run", "700")
  wait(2500ms)
  expect text_of(tab, ".gauges dd") == "up 18.8 cm | down 13.6 cm | 25.0 cm | 94 cm/s | 36 rpm"
  expect text_of(tab, ".energy li") == "Height 33% | Travel 23% | Spin 39% | Lost 5%"

  // The center is 43.8 cm up, so the top of the waist is at 103.8. Its paint is red or cream, and
  // what's behind it is green or blue.
  (inside, outside) = (color_at(tab, 4.7, 1.0), color_at(tab, 4.7, 1.08))
  expect inside.r > inside.g and outside.r < outside.g
}

// After 22 cm it has turned 22°, which brings the red gore from above its axle to in front of it.
test "the roller turns the way that it rolls, on rails that are drawn at their true height" {
  tab = open_page()
  tab.click("Side view")
  wait(2500ms)
  cream = color_at(tab, 0.39, 0.49)
  tab.type("Time in the run", "170")
  wait(500ms)
  red = color_at(tab, 0.61, 0.484)
  expect cream.r - cream.g < 50 and red.r - red.g > 70
  expect color_at(tab, 5.55, 0.192) == TestColor { r: 47, g: 58, b: 68, a: 255 }
}

// Counts the pale drops that are at the top of their flight, over a splash that's `x` meters along.
fn drops_in_the_air(tab: BrowserTab, x: F64) -> Int {
  [1, 2, 4, 5, 7, 8, 10, 11].count(i => {
    aside = (0.45 + 0.55 * scatter(i)) * (if i % 2 == 0 { 1.0 } else { -1.0 })
    color_at(tab, x + aside, -1.05 + scatter(i + 70) * aside.abs())
      == TestColor { r: 228, g: 245, b: 251, a: 255 }
  })
}

fn expect_water_to_settle(address: Str, x: F64) {
  tab = open_page(address)
  tab.click("Side view")
  wait(2500ms)
  tab.type("Time in the run", "990")
  tab.set_frame_rate(60)
  tab.click("Carry on")
  wait(150ms)
  expect tab.is_visible("Roll again") and drops_in_the_air(tab, x) > 4
  wait(1s)
  expect drops_in_the_air(tab, x) == 0
  tab.type("Time in the run", "500")
  tab.click("Skip to the end")
  expect drops_in_the_air(tab, x) == 0
}

test "after a drop, the spray rises and then settles" {
  expect_water_to_settle(
    "/?rails=orchard.spindle.0_10.4_80.8_150.12_220.16_280.20_280.24_280.28_280",
    3.67,
  )
}

test "after a roller of your own drops, the spray rises and then settles" {
  expect_water_to_settle(link_to(culvert_with("own_229_72_48_30_16_6")), 3.99)
}

test "a roller that's lying in the brook reads as still, though it was moving as it fell" {
  tab = open_page()
  open_lane(tab, 4)
  skip(tab)
  expect text_of(tab, ".clock") == "5.9 s" and text_of(tab, ".verdict h3") == "Into the brook"
  expect text_of(tab, ".verdict p").starts_with("At 3.58 m ")
  expect text_of(tab, ".gauges dd").ends_with(" | down 132.7 cm | none | 0 cm/s | 0 rpm")
  expect text_of(tab, ".energy li") == "Height 0% | Travel 0% | Spin 0% | Lost 100%"

  tab.type("Time in the run", "950")
  [_, _, _, speed, spin] = tab.texts(css(".gauges dd")) else panic("there aren't five gauges")
  expect text_of(tab, ".clock") == "5.6 s" and spin == "64 rpm"
  expect (speed.replace(" cm/s", "").to_int() else panic("no speed")) > 100
}

test "a roller that drops into the brook at the foot reads as still" {
  tab = open_page(
    "/?rails=barn.own_100_60_47_34_20_7.0_110.4_140.8_168.12_192.16_212.20_228.23_240.26_250"
  )
  skip(tab)
  expect text_of(tab, ".clock") == "0.4 s"
  expect text_of(tab, ".gauges dd") == "level | down 82.0 cm | none | 0 cm/s | 0 rpm"
  expect text_of(tab, ".energy li") == "Height 0% | Travel 0% | Spin 0% | Lost 100%"
}
