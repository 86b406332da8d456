import test_tabs { css }
import ../helpers { open_page, text_of }

with test_tabs

// At the fourth trestle the gap is 88 cm. That's 44% of the way out on the cone, whose radius falls
// from 60 to 7. The lemon touches a centimeter back, 46.2% of the way out, and its radius falls
// from 56 to 9 as the square of that.
test "the end view gives the radius that the chosen roller rolls on" {
  tab = open_page()
  expect text_of(tab, "figcaption") == "At trestle 4, it rolls on a radius of 36.7 cm"
  expect tab.count(css(".radius")) == 2
  tab.click("Lemon")
  expect text_of(tab, "figcaption") == "At trestle 4, it rolls on a radius of 46.0 cm"
  tab.click("Gap at trestle 8")
  expect text_of(tab, "figcaption") == "At trestle 8, it drops through"
  expect tab.count(css(".radius")) == 0
  tab.click("Undo")
  expect text_of(tab, "figcaption") == "At trestle 8, it rolls on a radius of 9.1 cm"
}

test "the end view follows the roller during a run" {
  tab = open_page()
  tab.type("Time in the run", "1")
  expect text_of(tab, "figcaption") == "At 0.0 m, it rolls on a radius of 57.4 cm"
}

test "your own starts as a copy of the roller in use, and is kept until the lane starts over" {
  tab = open_page()
  tab.click("Lemon")
  tab.click("Your own")
  expect text_of(tab, ".rollers h3") == "Your own 190 cm wide"
  tab.click("Spindle")
  tab.reload()
  tab.click("Your own")
  expect text_of(tab, ".rollers h3") == "Your own 190 cm wide"
  expect tab.count(css(".choices [aria-pressed=true]")) == 1
  expect tab.attribute("Your own", "aria-pressed") == "true"

  // Its radius falls from 53 to 44 between gaps of 47.5 and 95 cm. The gap here is 88.
  expect text_of(tab, "figcaption") == "At trestle 4, it rolls on a radius of 45.3 cm"
  tab.click("Start this lane over")
  tab.click("Your own")
  expect text_of(tab, ".rollers h3") == "Your own 200 cm wide"
}
