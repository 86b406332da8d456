import test_tabs
import ./helpers { hold, move_to, open_page, setting_of }

with test_tabs

test "a held handle doesn't jump when the window is narrowed" {
  set_time_limit(120s)
  tab = open_page()
  for (handle, before) in [("Height at trestle 7", 24), ("Waist", 60)] {
    tab.resize(1366, 768)
    if handle == "Waist" { tab.click("Your own") }
    (x, y) = hold(tab, handle)
    tab.resize(1200, 768)
    move_to(tab, x, y + 1.0)
    tab.pointer_up()
    after = setting_of(tab, handle)
    expect before - 1 <= after <= before
    tab.reload()
    expect setting_of(tab, handle) == after
  }
}
