import test_tabs { BrowserTab, becomes_true, wait }
import ./helpers { open_page, skip, text_of }

with test_tabs

fn clock(tab: BrowserTab) -> F64 {
  text_of(tab, ".clock").replace(" s", "").to_float() else panic("no time")
}

fn is_on(tab: BrowserTab, button: Str) -> Bool { tab.attribute(button, "aria-pressed") == "true" }

test "the run plays for the farmer, and then again from the side" {
  set_time_limit(120s)
  tab = open_page()
  tab.click("Let it roll")
  wait(12500ms)
  expect is_on(tab, "Farmer's view") and clock(tab) == 11.2
  wait(5s)
  expect is_on(tab, "Side view") and 0.0 < clock(tab) < 3.0
  expect becomes_true(13s, () => tab.is_visible("Roll again"))
  expect is_on(tab, "Side view") and clock(tab) == 11.2
  tab.click("Roll again")
  wait(3s)
  expect is_on(tab, "Farmer's view") and clock(tab) < 2.0
}

test "a pause holds the run, and fast forward triples its pace" {
  tab = open_page()
  tab.click("Let it roll")
  wait(2s)
  tab.click("Pause")
  paused = clock(tab)
  wait(2s)
  expect clock(tab) == paused
  tab.click("Fast forward")
  tab.click("Carry on")
  wait(1s)
  before = clock(tab)
  wait(1s)
  expect (clock(tab) - before).is_near(3.0, 0.11)
}

test "the slider goes to any time, and waits there" {
  tab = open_page()
  tab.type("Time in the run", "500")
  wait(1s)
  expect clock(tab) == 5.6 and tab.is_visible("Carry on")
  skip(tab)
  expect clock(tab) == 11.2 and is_on(tab, "Side view") and tab.value("Time in the run") == "1000"
}

test "a run that's begun from the slider is shown from the side too" {
  tab = open_page()
  tab.type("Time in the run", "900")
  tab.click("Carry on")
  wait(6s)
  expect is_on(tab, "Side view") and clock(tab) < 3.0
}

test "a hidden tab misses none of the run" {
  tab = open_page()
  tab.click("Let it roll")
  wait(2s)
  tab.hide()
  wait(60s)
  tab.show()
  wait(500ms)
  expect clock(tab) < 3.0
}
