import test_tabs { BrowserTab, css, wait }
import ../helpers { open_page, settings, skip, text_of }

with test_tabs

const first_heights = "0 4 8 12 16 20 24 28"
const first_gaps = "10 36 62 88 114 140 166 192"

// Gives the pixels for a point of a drawing, which is 450 by 208.
fn pixels(tab: BrowserTab, x: F64, y: F64) -> (F64, F64) {
  scale = tab.bounding_box(css(".bench-gap .board")).width / 450.0
  (x * scale, y * scale)
}

fn point_at(tab: BrowserTab, dial: Str, x: F64, y: F64) {
  (across, down) = pixels(tab, x, y)
  tab.point_at(css(".bench-{dial} .board"), across, down)
}

// The third trestle is at an x of 152. This leaves the pointer down.
fn pull_third(tab: BrowserTab, dial: Str, from_y: F64, to_y: F64) {
  point_at(tab, dial, 152.0, from_y)
  tab.pointer_down()
  point_at(tab, dial, 152.0, (from_y + to_y) / 2.0)
  point_at(tab, dial, 152.0, to_y)
}

test "a drag raises a trestle, and is one step to undo" {
  tab = open_page()
  pull_third(tab, "height", 120.0, 90.0)
  tab.pointer_up()
  point_at(tab, "height", 152.0, 20.0)
  expect settings(tab, "height") == "0 4 28 12 16 20 24 28" and settings(tab, "gap") == first_gaps
  tab.click("Undo")
  expect settings(tab, "height") == first_heights and tab.is_disabled("Undo")
  tab.click("Redo")
  expect settings(tab, "height") == "0 4 28 12 16 20 24 28"
  tab.click("Start this lane over")
  expect settings(tab, "height") == first_heights
}

test "either rail spreads or pinches the gap, as far as its limit" {
  tab = open_page()
  pull_third(tab, "gap", 75.0, 60.0)
  tab.pointer_up()
  expect settings(tab, "gap") == "10 36 112 88 114 140 166 192"
  pull_third(tab, "gap", 128.0, 122.0)
  expect settings(tab, "gap") == "10 36 92 88 114 140 166 192"
  point_at(tab, "gap", 152.0, 200.0)
  expect settings(tab, "gap") == "10 36 280 88 114 140 166 192"
}

// The far rail's handle is at 75.4, and the middle of the drawing at 94.
test "a handle that's picked up by its inner edge can still be pinched all the way" {
  tab = open_page()
  pull_third(tab, "gap", 82.0, 98.0)
  expect settings(tab, "gap") == "10 36 10 88 114 140 166 192"
}

// A rail that's taken past the middle, to a gap of less than nothing, becomes the other rail.
test "wherever a gap's handle is picked up, it moves just as far as the pointer does" {
  set_time_limit(120s)
  tab = open_page()
  for side in [-1.0, 1.0] {
    for offset in [-15.0, -6.0, 0.0, 6.0, 15.0] {
      from_y = 94.0 + side * 62.0 * 0.3 + offset
      pull_third(tab, "gap", from_y, from_y)
      for gap in [200, 40, 10, -40] {
        point_at(tab, "gap", 152.0, from_y + side * F64(gap - 62) * 0.3)
        expect (side, offset, settings(tab, "gap"))
          == (side, offset, "10 36 {gap.abs()} 88 114 140 166 192")
      }

      tab.press("escape")
      tab.pointer_up()
    }
  }
}

test "a press that goes nowhere selects a trestle, and changes nothing" {
  tab = open_page()
  tab.click("Gap at trestle 6")
  expect text_of(tab, ".stepper span") == "Trestle 6 | Trestle 6" and tab.is_disabled("Undo")
  tab.click("Spread by 1 cm")
  tab.click("Lower by 1 cm")
  expect settings(tab, "gap") == "10 36 62 88 114 141 166 192"
  expect settings(tab, "height") == "0 4 8 12 16 19 24 28"
}

test "Escape abandons a drag, and so does an interrupted touch" {
  tab = open_page()
  pull_third(tab, "height", 120.0, 90.0)
  tab.press("escape")
  point_at(tab, "height", 152.0, 60.0)
  tab.pointer_up()
  expect settings(tab, "height") == first_heights

  (x, y) = pixels(tab, 152.0, 120.0)
  tab.finger_down(css(".bench-height .board"), x, y)
  tab.finger_move(css(".bench-height .board"), x, y - 30.0)
  expect settings(tab, "height") != first_heights
  tab.cancel_touch()
  expect settings(tab, "height") == first_heights and tab.is_disabled("Undo")
}

test "two fingers can spread the rails, and the first one leads" {
  tab = open_page()
  board = css(".bench-gap .board")
  ((x, far), (_, near), (_, further)) =
    (pixels(tab, 152.0, 75.0), pixels(tab, 0.0, 113.0), pixels(tab, 0.0, 60.0))
  tab.finger_down(board, x, far, finger: 1)
  tab.finger_down(board, x, near, finger: 2)
  tab.finger_move(board, x, near + 40.0, finger: 2)
  tab.finger_up(finger: 2)
  tab.finger_move(board, x, further, finger: 1)
  tab.finger_up(finger: 1)
  expect settings(tab, "gap") == "10 36 112 88 114 140 166 192"
}

test "on a phone, a drag that clears the verdict isn't thrown off as the page closes up" {
  tab = open_page()
  tab.resize(390, 1100)
  skip(tab)
  tab.type("Time in the run", "300")
  handle = tab.bounding_box("Height at trestle 8")
  (x, y) = (handle.x + handle.width / 2.0, handle.y + handle.height / 2.0)
  tab.finger_down(css(".app"), x, y)
  for cm in [1.0, 2.0] {
    tab.finger_move(css(".app"), x, y - pixels(tab, 0.0, 1.5 * cm).1)
  }

  expect settings(tab, "height") == "0 4 8 12 16 20 24 30" and tab.is_visible("Carry on")
}

test "the keys move a handle, but not the foot of the hill" {
  tab = open_page()
  tab.press_in("Height at trestle 8", "shift+up")
  tab.press("down")
  tab.press_in("Height at trestle 2", "home")
  expect tab.is_disabled("Lower by 1 cm")
  tab.press_in("Height at trestle 1", "up")
  expect settings(tab, "height") == "0 -30 8 12 16 20 24 37" and tab.is_disabled("Raise by 1 cm")
}

test "a change under the roller in the middle of a run puts it back" {
  tab = open_page()
  tab.click("Let it roll")
  wait(3s)
  tab.press_in("Gap at trestle 2", "up")
  wait(1s)
  expect text_of(tab, ".clock") == "0.0 s" and tab.is_visible("Let it roll")
}

// The center goes from 57.35 cm to 37.12, and the drawing has 0 cm at 132 and 1.5 units to each.
test "the center's line is drawn from the rails, and breaks where the roller would drop" {
  tab = open_page()
  line = tab.attribute(css(".center"), "points") else ""
  expect line.starts_with("44,46 ") and line.ends_with(" 422,76.3")
  tab.press_in("Gap at trestle 4", "end")
  expect tab.count(css(".center")) == 2
}

test "a ribbon is hollow while the rails are below it" {
  tab = open_page()
  expect text_of(tab, ".ribbon.low") == ""
  tab.press_in("Height at trestle 5", "down")
  expect text_of(tab, ".ribbon.low") == "2"
}

test "the rails are drawn through their trestles" {
  tab = open_page()
  expect tab.attribute(css(".bench-height .rail"), "points")
    == "44,132 98,126 152,120 206,114 260,108 314,102 368,96 422,90"
  expect tab.attribute(css(".bench-gap .rail:nth-of-type(2)"), "points")
    == "44,97 98,104.8 152,112.6 206,120.4 260,128.2 314,136 368,143.8 422,151.6"
}
