import test_tabs { css }
import ../helpers { open_page, text_of }

with test_tabs

// At the fourth trestle the gap is 88 cm. That's 44% of the way out on the cone, whose radius falls
// from 60 to 7. The lemon touches a centimeter back, 46.2% of the way out, and its radius falls
// from 56 to 9 as the square of that.
test "the end view gives the radius that the chosen roller rolls on" {
  tab = open_page()
  expect text_of(tab, "figcaption") == "At trestle 4, it rolls on a radius of 36.7 cm"
  expect tab.count(css(".radius")) == 2
  tab.click("Lemon")
  expect text_of(tab, "figcaption") == "At trestle 4, it rolls on a radius of 46.0 cm"
  tab.click("Gap at trestle 8")
  expect text_of(tab, "figcaption") == "At trestle 8, it drops through"
  expect tab.count(css(".radius")) == 0
  tab.click("Undo")
  expect text_of(tab, "figcaption") == "At trestle 8, it rolls on a radius of 9.1 cm"
}

test "the end view follows the roller during a run" {
  tab = open_page()
  tab.type("Time in the run", "1")
  expect text_of(tab, "figcaption") == "At 0.0 m, it rolls on a radius of 57.4 cm"
}
