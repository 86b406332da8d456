import test_tabs { css, wait }
import ./helpers { open_page, settings, text_of }

with test_tabs

test "each shortcut does what the help says" {
  tab = open_page()
  tab.press("r")
  expect tab.is_visible("Pause")
  tab.press("f")
  tab.press("v")
  expect tab.attribute("Fast forward", "aria-pressed") == "true"
  expect tab.attribute("Side view", "aria-pressed") == "true"
  tab.press("e")
  expect text_of(tab, ".clock") == "11.2 s"
  tab.press_in("Gap at trestle 1", "up")
  tab.press("ctrl+z")
  expect settings(tab, "gap").starts_with("10 ")
  tab.press("ctrl+shift+z")
  expect settings(tab, "gap").starts_with("11 ")
}

test "the help opens and closes, and keeps the keys to itself meanwhile" {
  tab = open_page()
  tab.press("?")
  expect tab.is_visible("How can it roll uphill?")
  expect text_of(tab, ".help")
    .contains("The width is 100 to 260 cm, the waist 30 to 75, and the tip")
  expect tab.is_visible("Adjusting on the way") and tab.has_text(css(".help"), "Put away")
  tab.press("r")
  tab.click("Back to the lane")
  wait(1s)
  expect tab.is_visible("Let it roll") and not tab.is_visible("How can it roll uphill?")
}
