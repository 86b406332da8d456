import test_tabs { BrowserTab, becomes_true, css }
import ../helpers { open_lane, open_page, save_text, setting_of, settings, skip, text_of }
import ../pointing { Board, point_at, pull, slide, touch }

with test_tabs

// These tests shift the page under a held handle, so they go by places in the window, where others
// go by spots on a board.
fn middle_of(tab: BrowserTab, handle: Str) -> (F64, F64) {
  box = tab.bounding_box(handle)
  (box.x + box.width / 2.0, box.y + box.height / 2.0)
}

fn point_in_window(tab: BrowserTab, x: F64, y: F64) {
  page = tab.bounding_box(css("html"))
  tab.point_at(css("html"), x - page.x, y - page.y)
}

test "a held handle doesn't jump when the window is narrowed" {
  set_time_limit(120s)
  tab = open_page()
  for (handle, before) in [("Height at trestle 7", 24), ("Waist", 60)] {
    tab.resize(1366, 768)
    if handle == "Waist" { tab.click("Your own") }
    tab.hover(handle)
    tab.pointer_down()
    (x, y) = middle_of(tab, handle)
    tab.resize(1200, 768)
    point_in_window(tab, x, y + 1.0)
    tab.pointer_up()
    after = setting_of(tab, handle)
    expect before - 1 <= after <= before
    tab.reload()
    expect setting_of(tab, handle) == after
  }
}

table Sample | label: Str            | board: Board {
  gap        | "Gap at trestle 4"    | :gap
  height     | "Height at trestle 7" | :height
  width      | "Width"               | :lathe
  waist      | "Waist"               | :lathe
}

type Upset = verdict | scroll | resize

const windows = [(1366, 768), (1366, 600), (1200, 768), (1024, 768), (768, 1024), (390, 700)]

fn a_few_pixels() -> F64 { F64(Random.below(17) - 8) }

// Drags a handle a few pixels, upsets the page, and moves the pointer again.
fn drag_through(tab: BrowserTab, handle: Sample, upset: Upset) {
  window = Random.below(windows.size)
  tab.resize(windows[window].0, windows[window].1)
  if upset == :verdict { tab.click("Skip to the end") }
  before = setting_of(tab, handle.label)
  tab.hover(handle.label)
  tab.pointer_down()
  (x, y) = middle_of(tab, handle.label)
  scale = handle.board.scale(tab)
  var exact = F64(before)
  for turn in 0..2 {
    if turn == 1 and upset == :scroll { tab.scroll_by(css("html"), 0.0, 5.0 * a_few_pixels()) }
    (right, down) = (a_few_pixels(), a_few_pixels())
    if turn == 1 and upset == :resize {
      (width, height) = windows[(window + 1 + Random.below(windows.size - 1)) % windows.size]
      tab.resize(width, height)

      // A test's pointer can't leave the window.
      point_in_window(tab, min(x + right, F64(width - 1)), min(y + down, F64(height - 1)))
    } else {
      point_in_window(tab, x + right, y + down)
      exact = F64(before) + (if handle == :width { 2.0 * right / scale.0 } else { down / scale.1 })
    }

    is_true = F64(setting_of(tab, handle.label)).is_near(exact, 0.51)
    expect (handle, upset, turn, is_true) == (handle, upset, turn, true)
  }

  // Whatever it came to is kept, as one step.
  tab.pointer_up()
  expect F64(setting_of(tab, handle.label)).is_near(exact, 0.51)
  if setting_of(tab, handle.label) != before { tab.press("ctrl+z") }
  expect setting_of(tab, handle.label) == before
}

test "a setting goes just as far as the pointer, until the window's size changes and ends the drag" {
  set_time_limit(240s)
  tab = open_page()
  tab.click("Your own")
  for handle in Sample.all {
    for upset in Upset.all {
      for _ in 0..2 { drag_through(tab, handle, upset) }
    }
  }
}

test "on a phone, a drag that clears the verdict isn't thrown off as the page closes up" {
  tab = open_page()
  tab.resize(390, 1100)
  skip(tab)
  tab.type("Time in the run", "300")
  (x, y) = middle_of(tab, "Height at trestle 8")
  tab.finger_down(css(".app"), x, y)
  for cm in [1.0, 2.0] {
    tab.finger_move(css(".app"), x, y + cm * Board.height.scale(tab).1)
  }

  expect settings(tab, "height") == "0 4 8 12 16 20 24 30" and tab.is_visible("Carry on")
}

// A browser may interrupt a touch as its screen is turned.
test "a drag that a turned tablet has ended is saved, and isn't then abandoned" {
  set_time_limit(120s)
  tab = open_page()
  tab.click("Your own")
  for handle in ["Height at trestle 7", "Waist"] {
    tab.resize(1024, 768)
    before = setting_of(tab, handle)
    tab.finger_down(handle, 10.0, 19.0)
    tab.finger_move(handle, 10.0, 9.0)
    (reached, stored) = (setting_of(tab, handle), save_text(tab))
    tab.resize(768, 1024)
    expect becomes_true(1s, () => save_text(tab) != stored)
    tab.cancel_touch()
    tab.reload()
    expect before < reached == setting_of(tab, handle)
  }
}

test "a finger whose drag has ended doesn't take part in another's" {
  tab = open_page()
  tab.finger_down("Height at trestle 7", 19.0, 19.0, finger: 1)
  tab.finger_move("Height at trestle 7", 19.0, -19.0, finger: 1)
  tab.press("ctrl+z")
  tab.finger_down("Gap at trestle 4", 19.0, 19.0, finger: 2)
  tab.finger_move("Height at trestle 7", 19.0, -20.0, finger: 1)
  tab.finger_up(finger: 1)
  tab.finger_move("Gap at trestle 4", 19.0, 9.0, finger: 2)
  expect setting_of(tab, "Height at trestle 7") == 24 and setting_of(tab, "Gap at trestle 4") > 88
}

fn expect_undos(tab: BrowserTab, handle: Str, settings_in_turn: [Int]) {
  for cm in settings_in_turn {
    tab.click("Undo")
    expect setting_of(tab, handle) == cm
  }
}

test "a key ends a drag, and each of the two is a step to undo" {
  tab = open_page()
  for (handle, board, x, from, to) in [
    ("Height at trestle 7", Board.height, 7.0, 24, 30),
    ("Waist", :lathe, 0.0, 60, 65),
  ] {
    if board == :lathe { tab.click("Your own") }
    pull(tab, board, (x, F64(from)), (x, F64(to)))
    tab.press("up")
    expect setting_of(tab, handle) == to + 1
    point_at(tab, board, (x, F64(to + 6)))
    expect setting_of(tab, handle) == to + 1
    tab.pointer_up()
    expect setting_of(tab, handle) == to + 1
    expect_undos(tab, handle, [to, from])
  }
}

test "while one finger drags on the lathe, another can't drag a trestle" {
  tab = open_page()
  tab.click("Your own")
  touch(tab, :lathe, (0, 60), finger: 1)
  slide(tab, :lathe, (0, 65), finger: 1)
  touch(tab, :height, (7, 24), finger: 2)
  slide(tab, :height, (7, 40), finger: 2)
  tab.finger_up(finger: 2)
  expect setting_of(tab, "Waist") == 65
  slide(tab, :lathe, (0, 70), finger: 1)
  tab.finger_up(finger: 1)
  expect setting_of(tab, "Waist") == 70 and setting_of(tab, "Height at trestle 7") == 24
  expect_undos(tab, "Waist", [60])
}

test "a trestle's drag goes on while the lathe is put away" {
  tab = open_page()
  tab.click("Your own")
  pull(tab, :height, (7, 24), (7, 30))
  (x, y) = middle_of(tab, "Height at trestle 7")
  tab.press_in("Put away", "enter")
  expect not tab.is_visible("The lathe")
  point_in_window(tab, x, y + 6.0 * Board.height.scale(tab).1)
  tab.pointer_up()
  expect setting_of(tab, "Height at trestle 7") == 36
  expect_undos(tab, "Height at trestle 7", [24])
}

test "going to another lane ends a drag, which is saved on its own lane" {
  tab = open_page()
  pull(tab, :height, (7, 24), (7, 30))
  tab.press_in(css("[role=tab]:nth-child(2)"), "enter")
  expect text_of(tab, ".goals h2") == "The Old Tramway"
  point_at(tab, :height, (7, 50))
  tab.pointer_up()
  expect settings(tab, "height") == "0 6 12 18 24 30 36 42" and tab.is_disabled("Undo")
  open_lane(tab, 1)
  expect setting_of(tab, "Height at trestle 7") == 30
}
