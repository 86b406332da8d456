// Copying a link and opening one. keeper.tests has what then becomes of your own rails.
import test_tabs { open_tab }
import ./helpers { link_of, link_to, open_lane, open_page, save_text, settings, skip, text_of }
import ./rules/samples { culvert_with, own_on_culvert }

with test_tabs

test "a friend who follows a copied link gets the same lane, rails and roller" {
  tab = open_page()
  open_lane(tab, 3)
  tab.click("Spindle")
  tab.press_in("Height at trestle 2", "home")
  tab.click("Copy a link to these rails")
  (_, some(query)) = (tab.copied() else "").cut('?') else panic("no link was copied")

  friend = open_tab("/?{query}", browser: "friend")
  expect text_of(friend, ".goals h2") == "Kissing Gate"
    and text_of(friend, ".rollers h3").starts_with("Spindle")
  expect settings(friend, "height") == "0 -30 14 18 22 26 31 36" and friend.address() == "/"
}

test "a damaged link says so" {
  tab = open_page("/?rails=tramway.top.0_10")
  expect tab.is_visible("That link's rails couldn't be read.")
    and text_of(tab, ".goals h2") == "Orchard Lane"
}

test "a link's own roller runs, wins, and is passed on as it came" {
  tab = open_page(link_to(own_on_culvert))
  tab.click("Gap at trestle 5")
  expect text_of(tab, "figcaption").starts_with("At trestle 5, it rolls on")
  skip(tab)

  // The first is at 2.81 s, and times are shown rounded up.
  expect text_of(tab, ".posts .number") == "2.9 s | 5.4 s | 9.5 s"
  expect text_of(tab, ".verdict p") == "The rails went up 32.0 cm. The center went down 22.9 cm."
  expect text_of(tab, ".rosettes .won b") == "Uphill | Brisk" and link_of(tab) == own_on_culvert
}

test "a link whose roller breaks a limit changes nothing" {
  tab = open_page()
  tab.click("Your own")
  before = save_text(tab)
  tab.visit(link_to(culvert_with("own_240_72_48_30_16_6")))
  expect tab.is_visible("That link's rails couldn't be read.")
  expect link_of(tab).starts_with("orchard.own_200_60_47_34_20_7.")
  expect save_text(tab) == before
}

test "a link that differs from the lane only where that's fixed changes nothing" {
  tab = open_page("/?rails=culvert.cone.5_10.4_50.10_100.18_160.26_150.28_190.30_190.32_190")
  expect settings(tab, "height") == "0 4 10 18 26 28 30 32"
  expect settings(tab, "gap") == "10 50 100 160 230 190 190 190" and text_of(tab, ".toast") == ""
  expect tab.is_disabled("Undo") and tab.is_disabled("Start this lane over")
}
