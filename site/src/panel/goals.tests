import test_tabs { css, wait }
import ../helpers { open_lane, open_page, settings, skip, text_of }

with test_tabs

test "the posts score as the roller reaches them, and the verdict waits for the end" {
  tab = open_page()
  expect text_of(tab, ".posts .scored") == ""
  tab.type("Time in the run", "700")
  expect text_of(tab, ".posts .scored")
    == "1 At 2 m, rails 8 cm up 5.0 s | 2 At 4 m, rails 16 cm up 7.1 s"
  expect text_of(tab, ".verdict") == ""
  skip(tab)
  expect tab.count(css(".posts .scored")) == 3
  expect text_of(tab, ".verdict p") == "The rails went up 28.0 cm. The center went down 20.2 cm."
}

// Posts 4 and 3 are passed on the way out, before their turn, and post 1 is passed again later.
test "as a run plays out and home, the posts light one by one, and stay lit" {
  set_time_limit(120s)
  tab = open_page("/?rails=postman.cone.0_10.4_62.8_100.13_126.19_142.26_150.34_154.46_156")
  tab.click("Fast forward")
  tab.click("Let it roll")
  tab.click("Farmer's view")
  var seen: List<Text> = [""]
  for _ in 0..40 {
    wait(250ms)
    lit = text_of(tab, ".posts .scored .disk")
    if seen.last() != lit { seen.push(lit) }
  }

  expect tab.is_visible("Roll again")
  expect seen == ["", "1", "1 | 2", "1 | 2 | 3", "1 | 2 | 3 | 4"]
}

test "a missed post stops the later ones from scoring" {
  tab = open_page()
  tab.press_in("Height at trestle 5", "down")
  skip(tab)
  expect text_of(tab, ".posts .scored .disk") == "1"
  expect text_of(tab, ".verdict")
    == "Post 2 didn't score The rails were 1.0 cm below its ribbon. Raise them."
  tab.click("Undo")
  expect text_of(tab, ".verdict") == "" and text_of(tab, ".posts .scored") == ""
}

test "a win leads on to the next lane, where nothing can be undone" {
  tab = open_page()
  tab.press_in("Gap at trestle 4", "up")
  skip(tab)
  tab.click("On to The Old Tramway")
  expect text_of(tab, ".goals h2") == "The Old Tramway" and text_of(tab, ".verdict") == ""
  expect settings(tab, "gap") == "40 40 40 40 40 40 40 40" and tab.is_disabled("Undo")
  tab.click("Let it roll")
  expect test_tabs.becomes_true(4s, () => text_of(tab, ".verdict h3") == "It won't budge")
}

test "the culvert's gap is fixed, and drops the cone" {
  tab = open_page()
  open_lane(tab, 4)
  tab.press_in("Gap at trestle 5", "home")
  expect settings(tab, "gap") == "10 50 100 160 230 190 190 190"
  skip(tab)
  expect text_of(tab, ".verdict h3") == "Into the brook"
}

test "a post says what else it asks for" {
  tab = open_page()
  open_lane(tab, 6)
  expect text_of(tab, ".posts li")
    == "1 At 3 m, rails 10 cm up, 60 rpm | 2 At 5 m, rails 0 cm up, 140 cm/s | 3 At 7 m, rails 32 cm up"
}
