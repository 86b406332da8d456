import test_tabs { BrowserTab, css, open_tab }
import ./helpers {
  link_of, link_to, open_lane, open_page, read_save, save_text, settings, shape_of, skip, text_of,
  turn_a_fatter_cone,
}
import ./pointing { point_at, pull }
import ./rules/lanes { Lane, Layout }
import ./rules/samples { culvert_with, own_on_culvert }
import ./rules/shape { Shape }

with test_tabs

const shared = "/?rails=tramway.top.0_10.-5_20.12_30.18_40.24_50.30_60.36_70.42_80"
const swap_button = "Swap with the rails that are set aside"
const aside_notice = "Your own rails are set aside. The swap button brings them back."

test "a friend who follows a copied link gets the same lane, rails and roller" {
  tab = open_page()
  open_lane(tab, 3)
  tab.click("Spindle")
  tab.press_in("Height at trestle 2", "home")
  tab.click("Copy a link to these rails")
  (_, some(query)) = (tab.copied() else "").cut('?') else panic("no link was copied")

  friend = open_tab("/?{query}", browser: "friend")
  expect text_of(friend, ".goals h2") == "Kissing Gate"
    and text_of(friend, ".rollers h3").starts_with("Spindle")
  expect settings(friend, "height") == "0 -30 14 18 22 26 31 36" and friend.address() == "/"
}

test "a link doesn't cost you your own rails" {
  tab = open_page()
  open_lane(tab, 2)
  tab.press_in("Gap at trestle 2", "up")
  tab.visit(shared)
  expect settings(tab, "gap") == "10 20 30 40 50 60 70 80"
  tab.reload()
  expect settings(tab, "gap") == "40 41 40 40 40 40 40 40"
  tab.visit(shared)
  tab.click("Undo")
  expect settings(tab, "gap") == "40 41 40 40 40 40 40 40"
}

const own_gaps = "40 41 40 40 40 40 40 40"

// Sets the second lane's gaps to those, and then follows the link.
fn visit_with_own_rails() -> BrowserTab {
  tab = open_page()
  open_lane(tab, 2)
  tab.press_in("Gap at trestle 2", "up")
  tab.visit(shared)
  tab
}

// The lane's saved layout, and all that are set aside there.
fn saved_layouts(tab: BrowserTab, lane: Lane) -> List<Layout> {
  book = read_save(tab)
  [book.layout(lane)] + book.others(lane)
}

// Whether the second lane has rails with these gaps saved, in use or set aside.
fn is_saved(tab: BrowserTab, gaps: Str) -> Bool {
  saved_layouts(tab, :tramway).any(it => it.rails.trestles.map(at => "{at.gap}").join(" ") == gaps)
}

test "trying another roller on a link's rails doesn't cost you your own" {
  tab = visit_with_own_rails()
  expect is_saved(tab, own_gaps)
  tab.click("Lemon")
  expect is_saved(tab, own_gaps)
}

test "rails that were set aside come back in turn, even after a reload" {
  tab = visit_with_own_rails()
  expect not tab.is_visible(swap_button)
  tab.press_in("Gap at trestle 1", "up")
  expect tab.is_visible(aside_notice)
  tab.visit(shared)
  tab.press_in("Gap at trestle 2", "up")
  tab.reload()
  expect settings(tab, "gap") == "10 21 30 40 50 60 70 80"
  for gaps in ["11 20 30 40 50 60 70 80", own_gaps, "10 21 30 40 50 60 70 80"] {
    tab.click(swap_button)
    expect settings(tab, "gap") == gaps and tab.is_disabled("Undo")
  }

  // Rails that have come back are no longer spare, so changing them leaves no old copy in the line.
  tab.press_in("Gap at trestle 2", "up")
  tab.click(swap_button)
  expect settings(tab, "gap") == "11 20 30 40 50 60 70 80"
  tab.resize(340, 700)
  expect not tab.overflows_horizontally(css("html"))
}

type Step = follow | spread | undo | redo | start_over | leave | reload

// Opening a page is slow, so the steps are drawn in one long session.
test "the rails that you had when you followed a link stay saved, until you change them yourself" {
  set_time_limit(240s)
  tab = visit_with_own_rails()
  var owed: List<Text> = [own_gaps]
  for turn in 0..60 {
    step = Step.all[Random.below(Step.all.size)]
    shown = settings(tab, "gap")
    if step is :spread | :start_over { owed.retain(gaps => gaps != shown) }
    match step {
      :follow => {
        tab.reload()
        if not tab.is_disabled("Start this lane over") { owed.push(settings(tab, "gap")) }
        tab.visit(shared.replace("42_80", "42_{100 + turn}"))
      }
      :spread => tab.press_in("Gap at trestle 3", "up")
      :undo => tab.press("ctrl+z")
      :redo => tab.press("ctrl+shift+z")
      :start_over => if not tab.is_disabled("Start this lane over") {
        tab.click("Start this lane over")
      }
      :leave => for lane in [3, 2] { open_lane(tab, lane) }
      :reload => tab.reload()
    }

    expect (step, owed.filter(gaps => not is_saved(tab, gaps))) == (step, [])
  }

  expect owed.size > 1
}

test "a damaged link says so" {
  tab = open_page("/?rails=tramway.top.0_10")
  expect tab.is_visible("That link's rails couldn't be read.")
    and text_of(tab, ".goals h2") == "Orchard Lane"
}

test "a link's own roller runs, wins, and is passed on as it came" {
  tab = open_page(link_to(own_on_culvert))
  tab.click("Gap at trestle 5")
  expect text_of(tab, "figcaption").starts_with("At trestle 5, it rolls on")
  skip(tab)

  // The first is at 2.81 s, and times are shown rounded up.
  expect text_of(tab, ".posts .number") == "2.9 s | 5.4 s | 9.5 s"
  expect text_of(tab, ".verdict p") == "The rails went up 32.0 cm. The center went down 22.9 cm."
  expect text_of(tab, ".rosettes .won b") == "Uphill | Brisk" and link_of(tab) == own_on_culvert
}

test "a link whose roller breaks a limit changes nothing" {
  tab = open_page()
  tab.click("Your own")
  before = save_text(tab)
  tab.visit(link_to(culvert_with("own_240_72_48_30_16_6")))
  expect tab.is_visible("That link's rails couldn't be read.")
  expect link_of(tab).starts_with("orchard.own_200_60_47_34_20_7.")
  expect save_text(tab) == before
}

test "a link with a stock roller leaves your own at hand, and sets it aside with your rails too" {
  tab = open_page()
  open_lane(tab, 2)
  tab.click("Lemon")
  tab.click("Your own")
  own = link_of(tab)
  tab.visit(shared)
  expect link_of(tab).starts_with("tramway.top.0_10.")
  tab.click("Your own")
  expect link_of(tab).starts_with("tramway.own_190_56_53_44_30_9.0_10.")
  tab.click("Start this lane over")
  tab.click(swap_button)
  expect link_of(tab) == own
}

test "a roller that you turned is set aside for a link's, even on rails that are as they were found" {
  tab = open_page()
  open_lane(tab, 4)
  tab.click("Your own")
  turn_a_fatter_cone(tab)
  tab.click("Double cone")
  tab.visit(link_to(own_on_culvert))
  tab.press_in("Height at trestle 3", "up")
  tab.reload()
  expect shape_of(tab) == "230 72 48 30 16 6"
  tab.click(swap_button)
  expect link_of(tab) == culvert_with("cone")
  tab.click("Your own")
  expect shape_of(tab) == "200 62 48 34 20 6"
}

type Detour = own_link | stock_link | choose_stock | choose_own | raise | swap | elsewhere | reload

// None of these steps turns a roller on this lane, so none may lose the one that's there.
test "no links, stock rollers or work on another lane cost you a roller that you turned" {
  set_time_limit(240s)
  tab = open_page()
  open_lane(tab, 4)
  tab.click("Your own")
  turn_a_fatter_cone(tab)
  turned = Shape { width: 200, radii: [62, 48, 34, 20, 6] }
  for _ in 0..60 {
    step = Detour.all[Random.below(Detour.all.size)]
    match step {
      :own_link => tab.visit(link_to(own_on_culvert))
      :stock_link => tab.visit(link_to(culvert_with("top")))
      :choose_stock => tab.click("Lemon")
      :choose_own => tab.click("Your own")
      :raise => tab.press_in("Height at trestle 3", "up")
      :swap => if tab.is_visible(swap_button) { tab.click(swap_button) }
      :elsewhere => {
        open_lane(tab, 1)
        tab.click("Your own")
        tab.press_in("Width", "down")
        open_lane(tab, 4)
      }
      :reload => tab.reload()
    }

    expect (step, saved_layouts(tab, :culvert).any(it => it.own() == turned)) == (step, true)
  }
}

test "a link that differs from the lane only where that's fixed changes nothing" {
  tab = open_page("/?rails=culvert.cone.5_10.4_50.10_100.18_160.26_150.28_190.30_190.32_190")
  expect settings(tab, "height") == "0 4 10 18 26 28 30 32"
  expect settings(tab, "gap") == "10 50 100 160 230 190 190 190" and text_of(tab, ".toast") == ""
  expect tab.is_disabled("Undo") and tab.is_disabled("Start this lane over")
}

const top_on_orchard = "orchard.top.0_10.-5_20.12_30.18_40.24_50.30_60.36_70.42_80"
const raised_orchard = "orchard.cone.0_10.4_36.8_62.12_88.16_114.20_140.24_166.29_192"

// Raises the first lane's last trestle to 29, follows a link, and presses these buttons.
fn compare_with_a_link(buttons: [Str]) -> BrowserTab {
  tab = open_page()
  tab.press_in("Height at trestle 8", "up")
  tab.visit(link_to(top_on_orchard))
  for button in buttons { tab.click(button) }
  tab
}

test "after Undo of a link, a change to your own rails is an ordinary one" {
  tab = compare_with_a_link(["Undo"])
  tab.press_in("Height at trestle 8", "up")
  expect not tab.is_visible(aside_notice) and not tab.is_visible(swap_button)
  tab.reload()
  expect settings(tab, "height") == "0 4 8 12 16 20 24 30" and not tab.is_visible(swap_button)
}

test "Undo and Redo of a link don't save its rails" {
  tab = compare_with_a_link(["Undo", "Redo", "Undo", "Redo"])
  expect not tab.is_visible(aside_notice) and not tab.is_visible(swap_button)
  expect link_of(tab) == top_on_orchard
  tab.reload()
  expect link_of(tab) == raised_orchard
}

test "the first change to a link's rails saves them, even after Undo and Redo" {
  tab = compare_with_a_link(["Undo", "Redo", "Undo", "Redo"])
  expect not tab.is_visible(aside_notice)
  tab.press_in("Height at trestle 8", "up")
  expect tab.is_visible(aside_notice)
  tab.reload()
  expect link_of(tab) == top_on_orchard.replace("42_80", "43_80")
  tab.click(swap_button)
  expect link_of(tab) == raised_orchard
}

test "a drag that's abandoned, or ends where it began, isn't a change to a link's rails" {
  tab = compare_with_a_link([])
  pull(tab, :height, (8, 42), (8, 50))
  expect settings(tab, "height").ends_with(" 50")
  tab.press("escape")
  tab.pointer_up()
  pull(tab, :height, (8, 42), (8, 50))
  expect settings(tab, "height").ends_with(" 50")
  point_at(tab, :height, (8, 42))
  tab.pointer_up()
  expect text_of(tab, ".toast") == "" and not tab.is_visible(swap_button)
  tab.reload()
  expect settings(tab, "height") == "0 4 8 12 16 20 24 29"
}
