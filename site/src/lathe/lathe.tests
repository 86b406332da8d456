import test_tabs { BrowserTab, css, role, wait }
import ../helpers {
  link_to, moment, open_lane, open_page, read_save, save_text, setting_of, shape_of, skip, text_of,
  turn_a_fatter_cone,
}
import ../pointing { point_at, pull, slide, touch }
import ../rules/samples { own_on_culvert }

with test_tabs

fn open_lathe(address: Str = "/") -> BrowserTab {
  tab = open_page(address)
  tab.click("Your own")
  tab
}

test "the lathe is only there for a roller of your own" {
  tab = open_page()
  expect not tab.is_visible("The lathe")
  tab.click("Your own")
  expect tab.is_visible("The lathe") and shape_of(tab) == "200 60 47 34 20 7"
  expect tab.is_visible("Wood: 860 of 1,100 liters")
}

test "the width is dragged out until the wood runs out, and that's one step to undo" {
  tab = open_lathe()
  pull(tab, :lathe, (100, -85), (143, -85))
  expect tab.is_visible("Past 255 cm, the roller drops through")
  tab.pointer_up()
  expect shape_of(tab) == "255 60 47 34 20 7" and tab.is_visible("Wood: 1,096 of 1,100 liters")
  expect text_of(tab, ".stop") == "The wood has run out."
  tab.click("Undo")
  expect shape_of(tab) == "200 60 47 34 20 7" and text_of(tab, ".stop") == ""
}

test "a radius stops at its limit, and follows the pointer again when that comes back" {
  tab = open_lathe()
  center = tab.attribute(css(".center"), "points")
  pull(tab, :lathe, (0, 60), (0, -20))
  expect shape_of(tab) == "200 47 47 34 20 7" and tab.attribute(css(".center"), "points") != center
  expect text_of(tab, ".stop") == "It can't be fatter further out."
  point_at(tab, :lathe, (30, 55))
  expect shape_of(tab) == "200 55 47 34 20 7" and text_of(tab, ".stop") == ""
  tab.press("escape")
  point_at(tab, :lathe, (0, 70))
  tab.pointer_up()
  expect shape_of(tab) == "200 60 47 34 20 7"
}

test "the keys turn the roller, and each limit is named" {
  tab = open_lathe()
  for (handle, key, shape, said) in [
    ("Tip", "down", "200 60 47 34 20 6", ""),
    ("Tip", "left", "200 60 47 34 20 6", "The tip can't be under 6 cm."),
    ("Tip", "end", "200 60 47 34 20 20", "It can't be fatter further out."),
    ("Waist", "shift+up", "200 70 47 34 20 20", ""),
    ("Waist", "shift+right", "200 75 47 34 20 20", "The waist can't be over 75 cm."),
    ("Width", "home", "100 75 47 34 20 20", "It can't be narrower than 100 cm."),
    ("Three quarters", "up", "100 75 47 34 21 20", ""),
    ("Half", "home", "100 75 47 21 21 20", "It can't be fatter further out."),
    ("Quarter", "home", "100 75 21 21 21 20", "It can't be fatter further out."),
    ("Waist", "home", "100 30 21 21 21 20", "The waist can't be under 30 cm."),
    ("Width", "end", "260 30 21 21 21 20", "It can't be wider than 260 cm."),
  ] {
    tab.press_in(handle, key)
    expect (shape_of(tab), text_of(tab, ".stop")) == ("{shape}", "{said}")
  }
}

test "a limit is only named once it stops a step, so the lathe's buttons stay enabled there" {
  tab = open_lathe()
  for key in ["alt+up", "ctrl+up"] {
    tab.press_in("Waist", key)
    expect setting_of(tab, "Waist") == 60
  }

  tab.press("shift+up")
  for _ in 0..5 { tab.press("up") }
  expect setting_of(tab, "Waist") == 75 and text_of(tab, ".stop") == ""
  expect not tab.is_disabled("Larger by 1 cm")
  tab.click("Larger by 1 cm")
  expect setting_of(tab, "Waist") == 75
    and text_of(tab, ".stop") == "The waist can't be over 75 cm."
  tab.click("Undo")
  expect setting_of(tab, "Waist") == 74
}

test "a limit that a key met is named until a pointer that's holding the handle moves" {
  tab = open_lathe()
  pull(tab, :lathe, (0, 60), (0, 65))
  tab.press("end")
  expect text_of(tab, ".stop") == "The waist can't be over 75 cm."
  point_at(tab, :lathe, (0, 66))
  expect setting_of(tab, "Waist") == 75 and text_of(tab, ".stop") == ""

  // The lathe is away as this pointer lets go, and so doesn't hear of it.
  tab.press_in("Put away", "enter")
  tab.hover(css("h1"))
  tab.pointer_up()
  tab.click(role(:button, "Your own"))
  tab.press_in("Waist", "up")
  point_at(tab, :lathe, (0, 30))
  expect text_of(tab, ".stop") == "The waist can't be over 75 cm."
}

// The gap's drawing has 0.54 units to a centimeter along the lane, and 0.6 across it from 94.
test "every drawing of the roller has the corner that was just turned" {
  tab = open_lathe()
  tab.press_in("Quarter", "end")
  for (drawing, corner) in [
    (".lathe polygon", " 25,60 "),
    (".end-view polygon", " 25,60 "),
    ("[aria-pressed=true] polygon", " 25,60 "),
    (".shadow", " 32.4,109 "),
  ] {
    expect (drawing, (tab.attribute(css(drawing), "points") else "").contains(corner))
      == (drawing, true)
  }
}

test "a number selects its setting, for the buttons that step it" {
  tab = open_lathe()
  tab.click(css(".sizes button:nth-child(4)"))
  tab.click("Larger by 1 cm")
  tab.click("Tip")
  for _ in 0..2 { tab.click("Smaller by 1 cm") }
  expect shape_of(tab) == "200 60 47 35 20 6" and tab.is_visible("The tip can't be under 6 cm.")
}

test "on a phone, a finger finds each handle of the narrowest roller" {
  tab = open_page(
    "/?rails=orchard.own_100_50_46_42_38_34.0_10.4_36.8_62.12_88.16_114.20_140.24_166.28_192"
  )
  tab.resize(340, 700)
  tab.click("Your own")
  for (x, y) in [
    (0.0, 50.0), (12.5, 46.0), (25.0, 42.0), (37.5, 38.0), (50.0, 34.0), (50.0, -85.0),
  ] {
    touch(tab, :lathe, (x, y))
    slide(tab, :lathe, (x + 10.0, y + 8.0))
    tab.finger_up()
  }

  expect shape_of(tab) == "120 58 54 50 46 42"
}

test "an interrupted touch leaves the roller as it was, and a second finger is ignored" {
  tab = open_lathe()
  touch(tab, :lathe, (0, 60), finger: 1)
  touch(tab, :lathe, (100, 7), finger: 2)
  slide(tab, :lathe, (100, 15), finger: 2)
  slide(tab, :lathe, (0, 70), finger: 1)
  expect shape_of(tab) == "200 70 47 34 20 7"
  tab.cancel_touch()
  expect shape_of(tab) == "200 60 47 34 20 7"
}

test "choosing Your own brings the lathe into sight, and it fits any screen" {
  set_time_limit(120s)
  for width in [320, 390, 700, 1030, 1210] {
    tab = open_page()
    tab.resize(width, 640)
    tab.click("Lemon")
    tab.click("Your own")
    wait(1s)
    box = tab.bounding_box(css(".lathe"))
    expect (width, 0.0 <= box.y and box.y + box.height <= 641.0) == (width, true)
    expect not tab.overflows_horizontally(css("html"))
    expect not tab.overflows_horizontally(css(".lathe header"))
    tab.close()
  }
}

test "a flat waist won't budge, and the verdict says why" {
  tab = open_lathe()
  tab.press_in("Quarter", "end")
  skip(tab)
  expect shape_of(tab) == "200 60 60 34 20 7" and text_of(tab, ".verdict h3") == "It won't budge"
  expect text_of(tab, ".verdict p").contains("can't sink there")
}

fn start_from(tab: BrowserTab, item: Str) {
  tab.click("Start from")
  tab.click(role(:menuitem, item))
}

test "Start from copies each stock roller, as a step that can be undone" {
  tab = open_lathe()
  for (title, shape, liters) in [
    ("Lemon", "190 56 53 44 30 9", "1,065"),
    ("Humming top", "150 75 49 29 15 6", "716"),
    ("Spindle", "260 48 38 28 18 8", "750"),
    ("Honest log", "180 30 30 30 30 30", "509"),
    ("Double cone", "200 60 47 34 20 7", "860"),
  ] {
    start_from(tab, title)
    expect shape_of(tab) == shape and text_of(tab, ".wood b") == liters
  }

  tab.click("Undo")
  expect shape_of(tab) == "180 30 30 30 30 30"
}

test "each lane keeps its own roller, and a copy from another leaves that one alone" {
  set_time_limit(120s)
  tab = open_lathe()
  turn_a_fatter_cone(tab)
  tab.click("Lemon")
  tab.reload()
  tab.click("Your own")
  expect shape_of(tab) == "200 62 48 34 20 6"
  tab.click("Start from")
  expect tab.count(role(:menuitem)) == 5
  tab.press("escape")

  open_lane(tab, 6)
  tab.click("Your own")
  start_from(tab, "Yours from Orchard Lane")
  for _ in 0..8 { tab.press_in("Waist", "up") }
  expect shape_of(tab) == "200 70 48 34 20 6"
  open_lane(tab, 1)
  expect shape_of(tab) == "200 62 48 34 20 6"
  open_lane(tab, 6)
  tab.click("Start this lane over")
  expect text_of(tab, ".rollers h3").starts_with("Double cone")
  tab.click("Your own")
  expect shape_of(tab) == "200 60 47 34 20 7"
  open_lane(tab, 1)
  expect shape_of(tab) == "200 62 48 34 20 6"
}

test "a roller that isn't in use on its lane can be copied too, and by the keys alone" {
  tab = open_lathe()
  turn_a_fatter_cone(tab)
  tab.click("Lemon")
  open_lane(tab, 2)
  tab.click("Your own")
  tab.press_in("Start from", "enter")
  for key in ["y", "o", "u", "r", "enter"] { tab.press(key) }
  expect shape_of(tab) == "200 62 48 34 20 6"

  // A letter that's typed in the menu isn't a shortcut.
  tab.press_in("Start from", "enter")
  tab.press("r")
  expect tab.is_visible("Let it roll")
}

test "Put away gives the picture its full width, and leaves the run where it was" {
  set_time_limit(120s)
  tab = open_page()
  tab.resize(1366, 768)
  full = tab.bounding_box(css("canvas")).width
  tab.visit(link_to(own_on_culvert))
  tab.type("Time in the run", "335")
  (before, stored) = (moment(tab), save_text(tab))
  expect text_of(tab, ".clock") == "3.5 s" and tab.bounding_box(css("canvas")).width < 0.6 * full

  tab.click("Put away")
  expect not tab.is_visible("The lathe") and tab.bounding_box(css("canvas")).width == full
  expect tab.is_visible("Carry on") and moment(tab) == before and tab.is_focused("Your own")
  tab.click("Your own")
  expect shape_of(tab) == "230 72 48 30 16 6"
  expect tab.is_visible("Carry on") and moment(tab) == before

  // It isn't work on the link's rails, so they still aren't saved.
  expect save_text(tab) == stored
}

test "neither putting the lathe away nor bringing it back pauses a run, or is a step to undo" {
  tab = open_lathe()
  for _ in 0..2 { tab.press_in("Waist", "up") }
  for button in ["Undo", "Let it roll", "Put away", "Your own"] { tab.click(button) }
  expect tab.is_visible("Pause") and shape_of(tab) == "200 61 47 34 20 7"
  for (button, waist) in [("Redo", 62), ("Undo", 61), ("Undo", 60)] {
    tab.click(button)
    expect shape_of(tab) == "200 {waist} 47 34 20 7"
  }
}

test "the lathe stays away until Your own is pressed, or the page is reloaded" {
  set_time_limit(120s)
  tab = open_lathe()
  for button in ["Put away", "Lemon", "Undo"] { tab.click(button) }
  expect not tab.is_visible("The lathe")
  for lane in [2, 1] { open_lane(tab, lane) }
  expect text_of(tab, ".rollers h3").starts_with("Your own") and not tab.is_visible("The lathe")
  tab.reload()
  expect tab.is_visible("The lathe")
  for button in ["Put away", "Lemon", "Your own"] { tab.click(button) }
  expect tab.is_visible("The lathe")
}

test "a handle that's held as the lathe is put away is let go where it is" {
  tab = open_lathe()
  pull(tab, :lathe, (0, 60), (0, 70))
  tab.press_in("Put away", "enter")
  tab.pointer_up()
  expect read_save(tab).layout(:orchard).own() == Shape { width: 200, radii: [70, 47, 34, 20, 7] }
  tab.click(role(:button, "Your own"))
  pull(tab, :lathe, (0, 70), (0, 65))
  tab.pointer_up()
  expect shape_of(tab) == "200 65 47 34 20 7"
  tab.click("Undo")
  expect shape_of(tab) == "200 70 47 34 20 7"
}
