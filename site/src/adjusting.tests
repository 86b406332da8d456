// What a change does to a run that's being shown.
import test_tabs { BrowserTab, becomes_true, css, wait }
import ./helpers { link_to, moment, open_page, settings, skip, text_of }
import ./pointing { point_at }
import ./rules/samples { own_on_culvert }

with test_tabs

fn carry_on_to_the_verdict(tab: BrowserTab) -> Text {
  tab.click("Carry on")
  expect becomes_true(12s, () => tab.count(css(".verdict")) == 1)
  text_of(tab, ".verdict p")
}

test "a trestle is raised ahead of a paused roller, which carries on over it" {
  set_time_limit(120s)
  tab = open_page()
  tab.click("Let it roll")
  wait(5500ms)
  tab.click("Pause")
  before = moment(tab)
  expect text_of(tab, ".clock") == "5.5 s" and text_of(tab, ".posts .number") == "5.0 s"
  tab.press_in("Height at trestle 8", "shift+up")
  tab.press("up")
  tab.click("Raise by 1 cm")
  wait(1s)
  expect moment(tab) == before

  expect carry_on_to_the_verdict(tab) == "The rails went up 40.0 cm. The center went down 8.2 cm."
  expect text_of(tab, ".posts .number") == "5.0 s | 7.1 s | 10.2 s"
  expect text_of(tab, ".rosettes .won b") == "Uphill | Lofty"
  expect becomes_true(25s, () => tab.is_visible("Roll again"))
  expect text_of(tab, ".gauges dd").starts_with("up 40.0 cm | down 8.2 cm")
  tab.reload()
  expect settings(tab, "height").ends_with(" 40")
}

// Drags the seventh gap from 166 to 210 while the run plays, and leaves the pointer down.
fn spread_on_the_way() -> BrowserTab {
  tab = open_page()
  tab.click("Let it roll")
  point_at(tab, :gap, (7, 166))
  tab.pointer_down()
  wait(3s)
  expect tab.is_visible("Pause") and text_of(tab, ".clock") == "3.0 s"
  before = moment(tab)
  for cm in [175.0, 210.0] {
    point_at(tab, :gap, (7, cm))
    wait(1s)
    expect tab.is_visible("Carry on") and moment(tab) == before
  }

  expect settings(tab, "gap").ends_with(" 210 192")
  tab
}

test "a drag pauses the run as the gap first changes, and the roller then drops through it" {
  set_time_limit(120s)
  tab = spread_on_the_way()
  tab.pointer_up()
  expect carry_on_to_the_verdict(tab).starts_with("At 5.86 m the gap")
  expect text_of(tab, ".posts .number") == "5.0 s | 7.1 s" and text_of(tab, ".rosettes .won") == ""
}

test "Undo and Redo of a drag ahead of the roller leave the run paused where it was" {
  set_time_limit(120s)
  tab = spread_on_the_way()
  tab.pointer_up()
  before = moment(tab)
  for (button, gap) in [("Undo", 166), ("Redo", 210), ("Undo", 166)] {
    tab.click(button)
    expect settings(tab, "gap").ends_with(" {gap} 192")
    expect tab.is_visible("Carry on") and moment(tab) == before
  }

  expect carry_on_to_the_verdict(tab) == "The rails went up 28.0 cm. The center went down 20.2 cm."
  expect text_of(tab, ".posts .number") == "5.0 s | 7.1 s | 10.1 s"
  expect text_of(tab, ".rosettes .won b") == "Uphill"
}

test "abandoning a drag ahead of the roller leaves the run paused where it was" {
  tab = spread_on_the_way()
  before = moment(tab)
  tab.press("escape")
  expect settings(tab, "gap").ends_with(" 166 192")
  expect tab.is_visible("Carry on") and moment(tab) == before
}

test "after sliding back from the end, a change clears the verdict, and its rosette has to wait" {
  set_time_limit(120s)
  tab = open_page(link_to(own_on_culvert))
  skip(tab)
  tab.type("Time in the run", "335")
  before = moment(tab)
  expect text_of(tab, ".clock") == "3.5 s" and tab.count(css(".verdict")) == 1
  for _ in 0..2 { tab.press_in("Height at trestle 8", "up") }
  wait(1s)
  expect moment(tab) == before and tab.attribute("Side view", "aria-pressed") == "true"
  expect tab.count(css(".verdict")) == 0 and text_of(tab, ".rosettes .won b") == "Uphill | Brisk"

  expect carry_on_to_the_verdict(tab) == "The rails went up 34.0 cm. The center went down 20.9 cm."
  expect text_of(tab, ".posts .number") == "2.9 s | 5.4 s | 9.5 s"
  expect text_of(tab, ".rosettes .won b") == "Uphill | Brisk | Lofty"
}

// This is about 3 s into the first lane's run, with the roller at 0.7 m.
fn pause_early(tab: BrowserTab) {
  tab.type("Time in the run", "270")
  expect tab.is_visible("Carry on")
}

fn is_at_the_foot(tab: BrowserTab) -> Bool {
  text_of(tab, ".clock") == "0.0 s"
    and tab.is_visible("Let it roll")
    and tab.attribute(css(".hub"), "cx") == "44"
}

const too_late = "The roller had already reached those rails, so it's back at the foot."

// A drop before the fourth trestle cuts the run short, from 11.2 s.
test "the slider covers the run on the new rails" {
  tab = open_page()
  pause_early(tab)
  tab.press_in("Gap at trestle 4", "end")
  position = F64(tab.value("Time in the run").to_int() else panic("no position"))
  tab.type("Time in the run", "1000")
  end = text_of(tab, ".clock").replace(" s", "").to_float() else panic("no time")
  expect end < 7.0 and (position / 1000.0 * end).is_near(3.0, 0.1)
}

test "the showing from the side can be adjusted too, and Undo pauses it again" {
  set_time_limit(120s)
  tab = open_page()
  tab.type("Time in the run", "990")
  tab.click("Carry on")
  wait(6s)
  tab.click("Height at trestle 8")
  expect tab.attribute("Side view", "aria-pressed") == "true" and tab.count(css(".verdict")) == 1
  for button in ["Lower by 1 cm", "Undo"] {
    before = moment(tab)
    tab.click(button)
    wait(1s)
    expect moment(tab) == before and tab.count(css(".verdict")) == 0
    tab.click("Carry on")
  }
}

test "a handle that can't move doesn't pause the run" {
  tab = open_page(link_to(own_on_culvert))
  tab.click("Let it roll")
  wait(1s)
  for handle in ["Height at trestle 1", "Gap at trestle 5"] { tab.press_in(handle, "up") }
  expect tab.is_visible("Pause")
}

test "a change under or behind the roller ends the run and says why, unless you slide back first" {
  set_time_limit(120s)
  tab = open_page()
  tab.click("Let it roll")
  wait(3s)
  tab.press_in("Gap at trestle 2", "up")
  wait(1s)
  expect is_at_the_foot(tab) and tab.is_visible(too_late)

  tab.click("Start this lane over")
  wait(6s)
  expect not tab.is_visible(too_late)
  for handle in ["Height at trestle 6", "Gap at trestle 3"] {
    tab.type("Time in the run", "700")
    tab.press_in(handle, "up")
    expect is_at_the_foot(tab) and tab.is_visible(too_late)
  }

  tab.type("Time in the run", "700")
  tab.click("Undo")
  expect is_at_the_foot(tab)
  tab.type("Time in the run", "700")
  pause_early(tab)
  before = moment(tab)
  tab.click("Redo")
  expect tab.is_visible("Carry on") and moment(tab) == before
}

test "choosing or turning a roller ends the run" {
  tab = open_page()
  pause_early(tab)
  tab.click("Lemon")
  expect is_at_the_foot(tab)
  tab.visit(link_to(own_on_culvert))
  pause_early(tab)
  tab.press_in("Waist", "down")
  expect is_at_the_foot(tab) and not tab.is_visible(too_late)
}

test "starting over ends the run, as do its Undo and Redo, even if just one far trestle moves" {
  set_time_limit(120s)
  tab = open_page()
  tab.press_in("Height at trestle 8", "up")
  for (button, ends_it) in [
    ("Start this lane over", true),
    ("Undo", true),
    ("Undo", false),
    ("Redo", false),
    ("Redo", true),
  ] {
    tab.type("Time in the run", "100")
    pause_early(tab)
    tab.click(button)
    expect (button, is_at_the_foot(tab)) == (button, ends_it)
  }
}

test "Undo or Redo of a link, a swap and another tab's change each end the run" {
  set_time_limit(120s)
  tab = open_page()
  tab.press_in("Height at trestle 8", "up")
  tab.visit("/?rails=orchard.cone.0_10.4_36.8_62.12_88.16_114.20_140.24_166.30_192")
  for button in ["Undo", "Redo", "Swap with the rails that are set aside"] {
    // There's nothing to swap with until the link's rails are changed.
    if button.starts_with("Swap") { tab.press_in("Height at trestle 8", "up") }
    pause_early(tab)
    tab.click(button)
    expect (button, is_at_the_foot(tab)) == (button, true)
  }

  pause_early(tab)
  open_page().press_in("Height at trestle 8", "up")
  expect becomes_true(1s, () => is_at_the_foot(tab))
}

test "any change resets a run that's at its end, or whose roller is being taken back" {
  set_time_limit(120s)
  tab = open_page()

  // The farmer wonders for 1.8 s, and then the roller goes back for 1.6.
  for delay in [1s, 3s] {
    tab.type("Time in the run", "990")
    tab.click("Carry on")
    wait(delay)
    tab.press_in("Height at trestle 8", "up")
    expect is_at_the_foot(tab)
  }

  // The second of these runs drops long before it gets near the last trestle.
  for key in ["up", "end"] {
    tab.press_in("Gap at trestle 4", key)
    skip(tab)
    tab.press_in("Height at trestle 8", "up")
    expect is_at_the_foot(tab) and not tab.is_visible(too_late)
  }
}
