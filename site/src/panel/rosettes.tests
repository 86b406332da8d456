import test_tabs { css, open_tab, wait }
import ../helpers { open_lane, open_page, skip, text_of }

with test_tabs

test "a rosette is won at the end of the run, once, and is kept" {
  tab = open_page()
  tab.type("Time in the run", "990")
  expect text_of(tab, ".rosettes .won b") == ""
  tab.click("Carry on")
  wait(1s)
  expect text_of(tab, ".rosettes .won b") == "Uphill"
  skip(tab)
  tab.reload()
  expect text_of(tab, ".rosettes small") == "1 of 24 in all" and tab.count(css(".pips .won")) == 1
  open_lane(tab, 2)
  skip(tab)
  expect text_of(tab, ".rosettes .won b") == ""
    and text_of(tab, ".rosettes small") == "1 of 24 in all"
}

test "sliding to the end of the run wins its rosette too" {
  tab = open_page()
  tab.type("Time in the run", "1000")
  expect text_of(tab, ".rosettes .won b") == "Uphill"
}

test "climbing 40 cm wins Lofty, and a worse run doesn't take it away" {
  tab = open_page()
  tab.press_in("Height at trestle 8", "shift+up")
  tab.press("up")
  skip(tab)
  expect text_of(tab, ".rosettes .won b") == "Uphill"
  tab.press_in("Height at trestle 8", "up")
  skip(tab)
  expect text_of(tab, ".rosettes .won b") == "Uphill | Lofty"
  tab.click("Honest log")
  skip(tab)
  expect text_of(tab, ".rosettes .won b") == "Uphill | Lofty"
}

test "a run that's left before its end wins nothing, here or on the next lane" {
  tab = open_page()
  tab.click("Let it roll")
  wait(3s)
  open_lane(tab, 2)
  wait(15s)
  expect text_of(tab, ".rosettes small") == "0 of 24 in all"
}

test "Brisk is given with Uphill, and the clock at the last post agrees with it" {
  rails = "/?rails=orchard.cone.0_10.4_GAP.8_80.12_100.16_114.20_140.24_166.28_192"

  // This takes 9.014 s, and the limit is 9.
  tab = open_page(rails.replace("GAP", "42"))
  skip(tab)
  expect tab.texts(css(".posts .number")).last() == "9.1 s"
  expect text_of(tab, ".rosettes .won b") == "Uphill"

  friend = open_tab(rails.replace("GAP", "43"), browser: "friend")
  friend.click("Skip to the end")
  expect friend.texts(css(".posts .number")).last() == "9.0 s"
  expect text_of(friend, ".rosettes .won b") == "Uphill | Brisk"
  expect text_of(friend, ".rosettes li span:not(.sr-only)")
    == "Every post, and no splash | …within 9 seconds | …and climb 40 cm"
}
