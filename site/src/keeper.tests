// When a link's layout is saved, and when your own is set aside for it.
import test_tabs { BrowserTab, css, wait }
import ./helpers {
  link_of, link_to, open_lane, open_page, read_save, setting_of, settings, shape_of, text_of,
  turn_a_fatter_cone,
}
import ./pointing { point_at, pull }
import ./rules/samples { culvert_with, own_on_culvert }
import ./rules/shape { Shape }

with test_tabs

const swap_button = "Swap with the rails that are set aside"
const aside_notice = "Your own rails are set aside. The swap button brings them back."

const top_on_tramway = "tramway.top.0_10.-5_20.12_30.18_40.24_50.30_60.36_70.42_80"
const own_gaps = "40 41 40 40 40 40 40 40"

// Sets the second lane's gaps to `own_gaps`, and then follows a link to that lane.
fn visit_with_own_rails() -> BrowserTab {
  tab = open_page()
  open_lane(tab, 2)
  tab.press_in("Gap at trestle 2", "up")
  tab.visit(link_to(top_on_tramway))
  tab
}

// The lane's saved layout, and all that are set aside there.
fn saved_layouts(tab: BrowserTab, lane: Lane) -> List<Layout> {
  book = read_save(tab)
  [book.layout(lane)] + book.aside(lane)
}

// Whether the second lane has rails with these gaps saved, in use or set aside.
fn is_saved(tab: BrowserTab, gaps: Str) -> Bool {
  saved_layouts(tab, :tramway).any(it => it.rails.trestles.map(at => "{at.gap}").join(" ") == gaps)
}

const top_on_orchard = "orchard.top.0_10.-5_20.12_30.18_40.24_50.30_60.36_70.42_80"
const raised_orchard = "orchard.cone.0_10.4_36.8_62.12_88.16_114.20_140.24_166.29_192"

// Raises the first lane's last trestle to 29, follows a link, and presses these buttons.
fn compare_with_a_link(buttons: [Str]) -> BrowserTab {
  tab = open_page()
  tab.press_in("Height at trestle 8", "up")
  tab.visit(link_to(top_on_orchard))
  for button in buttons { tab.click(button) }
  tab
}

test "a link doesn't cost you your own rails" {
  tab = visit_with_own_rails()
  expect settings(tab, "gap") == "10 20 30 40 50 60 70 80"
  tab.reload()
  expect settings(tab, "gap") == own_gaps
  tab.visit(link_to(top_on_tramway))
  tab.click("Undo")
  expect settings(tab, "gap") == own_gaps
}

test "after Undo of a link, a change to your own rails is an ordinary one" {
  tab = compare_with_a_link(["Undo"])
  tab.press_in("Height at trestle 8", "up")
  expect not tab.is_visible(aside_notice) and not tab.is_visible(swap_button)
  tab.reload()
  expect settings(tab, "height") == "0 4 8 12 16 20 24 30" and not tab.is_visible(swap_button)
}

test "Undo and Redo of a link don't save its rails" {
  tab = compare_with_a_link(["Undo", "Redo", "Undo", "Redo"])
  expect not tab.is_visible(aside_notice) and not tab.is_visible(swap_button)
  expect link_of(tab) == top_on_orchard
  tab.reload()
  expect link_of(tab) == raised_orchard
}

test "the first change to a link's rails saves them, even after Undo and Redo" {
  tab = compare_with_a_link(["Undo", "Redo", "Undo", "Redo"])
  expect not tab.is_visible(aside_notice)
  tab.press_in("Height at trestle 8", "up")
  expect tab.is_visible(aside_notice)
  tab.reload()
  expect link_of(tab) == top_on_orchard.replace("42_80", "43_80")
  tab.click(swap_button)
  expect link_of(tab) == raised_orchard
}

test "a drag that's abandoned, or ends where it began, isn't a change to a link's rails" {
  tab = compare_with_a_link([])
  pull(tab, :height, (8, 42), (8, 50))
  expect settings(tab, "height").ends_with(" 50")
  tab.press("escape")
  tab.pointer_up()
  pull(tab, :height, (8, 42), (8, 50))
  expect settings(tab, "height").ends_with(" 50")
  point_at(tab, :height, (8, 42))
  tab.pointer_up()
  expect text_of(tab, ".toast") == "" and not tab.is_visible(swap_button)
  tab.reload()
  expect settings(tab, "height") == "0 4 8 12 16 20 24 29"
}

test "trying another roller on a link's rails doesn't cost you your own" {
  tab = visit_with_own_rails()
  expect is_saved(tab, own_gaps)
  tab.click("Lemon")
  expect is_saved(tab, own_gaps)
}

test "rails that were set aside come back in turn, even after a reload" {
  tab = visit_with_own_rails()
  expect not tab.is_visible(swap_button)
  tab.press_in("Gap at trestle 1", "up")
  expect tab.is_visible(aside_notice)
  tab.visit(link_to(top_on_tramway))
  tab.press_in("Gap at trestle 2", "up")
  tab.reload()
  expect settings(tab, "gap") == "10 21 30 40 50 60 70 80"
  for gaps in ["11 20 30 40 50 60 70 80", own_gaps, "10 21 30 40 50 60 70 80"] {
    tab.click(swap_button)
    expect settings(tab, "gap") == gaps and tab.is_disabled("Undo")
  }

  // Rails that have come back are no longer set aside, so changing them leaves no old copy in the
  // line.
  tab.press_in("Gap at trestle 2", "up")
  tab.click(swap_button)
  expect settings(tab, "gap") == "11 20 30 40 50 60 70 80"
  tab.resize(340, 700)
  expect not tab.overflows_horizontally(css("html"))
}

test "a link with a stock roller leaves your own at hand, and sets it aside with your rails too" {
  tab = open_page()
  open_lane(tab, 2)
  tab.click("Lemon")
  tab.click("Your own")
  own = link_of(tab)
  tab.visit(link_to(top_on_tramway))
  expect link_of(tab).starts_with("tramway.top.0_10.")
  tab.click("Your own")
  expect link_of(tab).starts_with("tramway.own_190_56_53_44_30_9.0_10.")
  tab.click("Start this lane over")
  tab.click(swap_button)
  expect link_of(tab) == own
}

test "a roller that you turned is set aside for a link's, even on rails that are as they were found" {
  tab = open_page()
  open_lane(tab, 4)
  tab.click("Your own")
  turn_a_fatter_cone(tab)
  tab.click("Double cone")
  tab.visit(link_to(own_on_culvert))
  tab.press_in("Height at trestle 3", "up")
  tab.reload()
  expect shape_of(tab) == "230 72 48 30 16 6"
  tab.click(swap_button)
  expect link_of(tab) == culvert_with("cone")
  tab.click("Your own")
  expect shape_of(tab) == "200 62 48 34 20 6"
}

type Errand = follow | spread | undo | redo | start_over | leave | reload

// Opening a page is slow, so the steps are drawn in one long session.
test "the rails that you had when you followed a link stay saved, until you change them yourself" {
  set_time_limit(240s)
  tab = visit_with_own_rails()
  var owed: List<Text> = [own_gaps]
  for turn in 0..60 {
    step = Errand.all[Random.below(Errand.all.size)]
    shown = settings(tab, "gap")
    if step is :spread | :start_over { owed.retain(gaps => gaps != shown) }
    match step {
      :follow => {
        tab.reload()
        if not tab.is_disabled("Start this lane over") { owed.push(settings(tab, "gap")) }
        tab.visit(link_to(top_on_tramway.replace("42_80", "42_{100 + turn}")))
      }
      :spread => tab.press_in("Gap at trestle 3", "up")
      :undo => tab.press("ctrl+z")
      :redo => tab.press("ctrl+shift+z")
      :start_over => if not tab.is_disabled("Start this lane over") {
        tab.click("Start this lane over")
      }
      :leave => for lane in [3, 2] { open_lane(tab, lane) }
      :reload => tab.reload()
    }

    expect (step, owed.filter(gaps => not is_saved(tab, gaps))) == (step, [])
  }

  expect owed.size > 1
}

type Detour = own_link | stock_link | choose_stock | choose_own | raise | swap | elsewhere | reload

// None of these steps turns a roller on this lane, so none may lose the one that's there.
test "no links, stock rollers or work on another lane cost you a roller that you turned" {
  set_time_limit(240s)
  tab = open_page()
  open_lane(tab, 4)
  tab.click("Your own")
  turn_a_fatter_cone(tab)
  turned = Shape { width: 200, radii: [62, 48, 34, 20, 6] }
  for _ in 0..60 {
    step = Detour.all[Random.below(Detour.all.size)]
    match step {
      :own_link => tab.visit(link_to(own_on_culvert))
      :stock_link => tab.visit(link_to(culvert_with("top")))
      :choose_stock => tab.click("Lemon")
      :choose_own => tab.click("Your own")
      :raise => tab.press_in("Height at trestle 3", "up")
      :swap => if tab.is_visible(swap_button) { tab.click(swap_button) }
      :elsewhere => {
        open_lane(tab, 1)
        tab.click("Your own")
        tab.press_in("Width", "down")
        open_lane(tab, 4)
      }
      :reload => tab.reload()
    }

    expect (step, saved_layouts(tab, :culvert).any(it => it.own() == turned)) == (step, true)
  }
}

// The first lane, with its last trestle at this height, and the cone or the lemon.
data Setup { height: Int = 28, is_lemon: Bool = false }

// A plain model of what README.md says about a link. Undo and Redo go along `line`.
data Model {
  line: List<Setup> = [Setup {}],
  at: Int = 0,
  saved: Setup = Setup {},
  aside: List<Setup> = [],
  has_unchanged_link: Bool = false,  // It's the second in the line.
  is_own_at_stake: Bool = false,
}

fn Model.shown(self) -> Setup { @line[@at] }

fn Model.reload(edit self) {
  self = Model { line: [@saved], saved: @saved, aside: @aside }
}

fn Model.follow(edit self, linked: Setup) {
  @reload()
  if linked != @saved {
    (@line, @at, @has_unchanged_link) = ([@saved, linked], 1, true)
  }
}

// These three return whether your own rails were set aside.
fn Model.change(edit self, next: Setup) -> Bool {
  if next == @shown() { return false }
  if @has_unchanged_link and @at == 1 { @is_own_at_stake = true }
  @has_unchanged_link = false
  @line.truncate(@at + 1)
  @line.push(next)
  @go(1)
}

fn Model.go(edit self, steps: Int) -> Bool {
  @at = (@at + steps).clamp(0, @line.size - 1)
  not @has_unchanged_link and @save()
}

fn Model.save(edit self) -> Bool {
  if @shown() == @saved { return false }
  is_set_aside = @is_own_at_stake and @saved != Setup {}
  if is_set_aside and not @aside.has(@saved) { @aside.push(@saved) }
  (@saved, @is_own_at_stake) = (@shown(), false)
  is_set_aside
}

type Step = raise | lower | lemon | cone | start_over | undo | redo | reload

fn setup_of(layout: Layout) -> Setup {
  Setup { height: layout.rails.trestles[7].height, is_lemon: layout.roller == :lemon }
}

const handle = "Height at trestle 8"

fn follow(tab: BrowserTab, edit model: Model, linked: Setup) {
  roller = if linked.is_lemon { "lemon" } else { "cone" }
  tab.visit(
    "/?rails=orchard.{roller}.0_10.4_36.8_62.12_88.16_114.20_140.24_166.{linked.height}_192"
  )
  model.follow(linked)
  expect_to_match(tab, model, false)
}

fn take_step(tab: BrowserTab, edit model: Model, step: Step) {
  match step {
    :raise => tab.press_in(handle, "up")
    :lower => tab.press_in(handle, "down")
    :lemon => tab.click("Lemon")
    :cone => tab.click("Double cone")
    :start_over => if model.shown() != Setup {} { tab.click("Start this lane over") }
    :undo => tab.press("ctrl+z")
    :redo => tab.press("ctrl+shift+z")
    :reload => tab.reload()
  }

  shown = model.shown()
  is_set_aside = match step {
    :raise => model.change(Setup { ..shown, height: shown.height + 1 })
    :lower => model.change(Setup { ..shown, height: shown.height - 1 })
    :lemon | :cone => model.change(Setup { ..shown, is_lemon: step == :lemon })
    :start_over => model.change(Setup {})
    :undo => model.go(-1)
    :redo => model.go(1)
    :reload => {
      model.reload()
      false
    }
  }

  expect_to_match(tab, model, is_set_aside)
}

fn expect_to_match(tab: BrowserTab, model: Model, is_set_aside: Bool) {
  is_lemon = text_of(tab, ".rollers h3").starts_with("Lemon")
  expect Setup { height: setting_of(tab, handle), is_lemon } == model.shown()

  book = read_save(tab)
  expect setup_of(book.layout(:orchard)) == model.saved
  expect in_order(book.aside(:orchard).map(setup_of))
    == in_order(model.aside.filter(setup => setup != model.saved))

  expect text_of(tab, ".toast").contains("set aside") == is_set_aside
  if is_set_aside { wait(6s) }
}

fn in_order(setups: [Setup]) -> List<Setup> { setups.sorted_by(it => (it.height, it.is_lemon)) }

// Each link is close to the saved rails, so that a change often turns one into the other.
test "what's shown, saved and set aside is as a plain model has it, whatever follows a link" {
  set_time_limit(240s)
  tab = open_page()
  var model = Model {}
  for _ in 0..20 {
    height = model.saved.height + Random.below(3) - 1
    follow(tab, edit model, Setup { height, is_lemon: Random.below(2) == 0 })
    for _ in 0..8 {
      steps = if Random.below(2) == 0 { [Step.undo, Step.redo][..] } else { Step.all[..] }
      take_step(tab, edit model, steps[Random.below(steps.size)])
    }
  }

  expect model.aside.size > 2
}

test "a link's rails that are changed into yours still don't cost you those" {
  set_time_limit(120s)
  tab = open_page()
  var model = Model {}
  take_step(tab, edit model, :raise)
  follow(tab, edit model, Setup { height: 30 })
  for step in [Step.lower, :undo, :raise, :reload] { take_step(tab, edit model, step) }
  expect model.saved == Setup { height: 31 } and model.aside == [Setup { height: 29 }]
}
