import test_tabs { css }
import ../helpers { open_page, setting_of, settings, text_of }
import ../pointing { point_at, pull, slide, touch }

with test_tabs

const first_heights = "0 4 8 12 16 20 24 28"
const first_gaps = "10 36 62 88 114 140 166 192"

test "a drag raises a trestle, and is one step to undo" {
  tab = open_page()
  pull(tab, :height, (3, 8), (3, 28))
  tab.pointer_up()
  point_at(tab, :height, (3, 75))
  expect settings(tab, "height") == "0 4 28 12 16 20 24 28" and settings(tab, "gap") == first_gaps
  tab.click("Undo")
  expect settings(tab, "height") == first_heights and tab.is_disabled("Undo")
  tab.click("Redo")
  expect settings(tab, "height") == "0 4 28 12 16 20 24 28"
  tab.click("Start this lane over")
  expect settings(tab, "height") == first_heights
}

test "either rail spreads or pinches the gap, as far as its limit" {
  tab = open_page()
  pull(tab, :gap, (3, 62), (3, 112))
  tab.pointer_up()
  expect settings(tab, "gap") == "10 36 112 88 114 140 166 192"
  pull(tab, :gap, (3, -112), (3, -92))
  expect settings(tab, "gap") == "10 36 92 88 114 140 166 192"
  point_at(tab, :gap, (3, -350))
  expect settings(tab, "gap") == "10 36 280 88 114 140 166 192"
}

// The handle's middle is at a gap of 62.
test "a handle that's picked up by its inner edge can still be pinched all the way" {
  tab = open_page()
  pull(tab, :gap, (3, 40), (3, -13))
  expect settings(tab, "gap") == "10 36 10 88 114 140 166 192"
}

// A rail that's taken past the middle, to a gap of less than nothing, becomes the other rail.
test "wherever a gap's handle is picked up, it moves just as far as the pointer does" {
  set_time_limit(120s)
  tab = open_page()
  for side in [-1.0, 1.0] {
    for offset in [-50.0, -20.0, 0.0, 20.0, 50.0] {
      point_at(tab, :gap, (3, side * 62.0 + offset))
      tab.pointer_down()
      for gap in [200, 40, 10, -40] {
        point_at(tab, :gap, (3, side * F64(gap) + offset))
        expect (side, offset, settings(tab, "gap"))
          == (side, offset, "10 36 {gap.abs()} 88 114 140 166 192")
      }

      tab.press("escape")
      tab.pointer_up()
    }
  }
}

test "a press that goes nowhere selects a trestle, and changes nothing" {
  tab = open_page()
  tab.click("Gap at trestle 6")
  expect text_of(tab, ".stepper span") == "Trestle 6 | Trestle 6" and tab.is_disabled("Undo")
  tab.click("Spread by 1 cm")
  tab.click("Lower by 1 cm")
  expect settings(tab, "gap") == "10 36 62 88 114 141 166 192"
  expect settings(tab, "height") == "0 4 8 12 16 19 24 28"
}

test "Escape abandons a drag, and so does an interrupted touch" {
  tab = open_page()
  pull(tab, :height, (3, 8), (3, 28))
  tab.press("escape")
  point_at(tab, :height, (3, 48))
  tab.pointer_up()
  expect settings(tab, "height") == first_heights

  touch(tab, :height, (3, 8))
  slide(tab, :height, (3, 28))
  expect settings(tab, "height") != first_heights
  tab.cancel_touch()
  expect settings(tab, "height") == first_heights and tab.is_disabled("Undo")
}

test "two fingers can spread the rails, and the first one leads" {
  tab = open_page()
  touch(tab, :gap, (3, 62), finger: 1)
  touch(tab, :gap, (3, -62), finger: 2)
  slide(tab, :gap, (3, -190), finger: 2)
  tab.finger_up(finger: 2)
  slide(tab, :gap, (3, 112), finger: 1)
  tab.finger_up(finger: 1)
  expect settings(tab, "gap") == "10 36 112 88 114 140 166 192"
}

test "the keys move a handle, but not the foot of the hill" {
  tab = open_page()
  tab.press_in("Height at trestle 8", "shift+up")
  tab.press("down")
  tab.press_in("Height at trestle 2", "home")
  expect tab.is_disabled("Lower by 1 cm")
  tab.press_in("Height at trestle 1", "up")
  expect settings(tab, "height") == "0 -30 8 12 16 20 24 37" and tab.is_disabled("Raise by 1 cm")
}

test "a trestle's keys go by 1 or 10 cm or to the limit, and do nothing with Alt or Ctrl" {
  tab = open_page()
  for (key, height) in [
    ("right", 13), ("shift+left", 3), ("alt+up", 3), ("ctrl+up", 3), ("end", 80),
  ] {
    tab.press_in("Height at trestle 4", key)
    expect (key, setting_of(tab, "Height at trestle 4")) == (key, height)
    expect tab.is_disabled("Raise by 1 cm") == (height == 80)
  }
}

// The center goes from 57.35 cm to 37.12, and the drawing has 0 cm at 132 and 1.5 units to each.
test "the center's line is drawn from the rails, and breaks where the roller would drop" {
  tab = open_page()
  line = tab.attribute(css(".center"), "points") else ""
  expect line.starts_with("44,46 ") and line.ends_with(" 422,76.3")
  tab.press_in("Gap at trestle 4", "end")
  expect tab.count(css(".center")) == 2
}

test "a ribbon is hollow while the rails are below it" {
  tab = open_page()
  expect text_of(tab, ".ribbon.low") == ""
  tab.press_in("Height at trestle 5", "down")
  expect text_of(tab, ".ribbon.low") == "2"
}

test "the rails are drawn through their trestles" {
  tab = open_page()
  expect tab.attribute(css(".bench-height .rail"), "points")
    == "44,132 98,126 152,120 206,114 260,108 314,102 368,96 422,90"
  expect tab.attribute(css(".bench-gap .rail:nth-of-type(2)"), "points")
    == "44,97 98,104.8 152,112.6 206,120.4 260,128.2 314,136 368,143.8 422,151.6"
}
