import test_tabs { BrowserTab, wait }
import ./helpers { open_page, read_save, setting_of, text_of }

with test_tabs

// The first lane, with its last trestle at this height, and the cone or the lemon.
data Setup { height: Int = 28, is_lemon: Bool = false }

// A plain model of what README.md says about a link. Undo and Redo go along `line`.
data Model {
  line: List<Setup> = [Setup {}],
  at: Int = 0,
  saved: Setup = Setup {},
  aside: List<Setup> = [],
  has_unchanged_link: Bool = false,  // It's the second in the line.
  is_own_at_stake: Bool = false,
}

fn Model.shown(self) -> Setup { @line[@at] }

fn Model.reload(edit self) {
  self = Model { line: [@saved], saved: @saved, aside: @aside }
}

fn Model.follow(edit self, linked: Setup) {
  @reload()
  if linked != @saved {
    (@line, @at, @has_unchanged_link) = ([@saved, linked], 1, true)
  }
}

// These three return whether your own rails were set aside.
fn Model.change(edit self, next: Setup) -> Bool {
  if next == @shown() { return false }
  if @has_unchanged_link and @at == 1 { @is_own_at_stake = true }
  @has_unchanged_link = false
  @line.truncate(@at + 1)
  @line.push(next)
  @go(1)
}

fn Model.go(edit self, steps: Int) -> Bool {
  @at = (@at + steps).clamp(0, @line.size - 1)
  not @has_unchanged_link and @save()
}

fn Model.save(edit self) -> Bool {
  if @shown() == @saved { return false }
  is_set_aside = @is_own_at_stake and @saved != Setup {}
  if is_set_aside and not @aside.has(@saved) { @aside.push(@saved) }
  (@saved, @is_own_at_stake) = (@shown(), false)
  is_set_aside
}

type Step = raise | lower | lemon | cone | start_over | undo | redo | reload

fn setup_of(layout: Layout) -> Setup {
  Setup { height: layout.rails.trestles[7].height, is_lemon: layout.roller == :lemon }
}

const handle = "Height at trestle 8"

fn follow(tab: BrowserTab, edit model: Model, linked: Setup) {
  roller = if linked.is_lemon { "lemon" } else { "cone" }
  tab.visit(
    "/?rails=orchard.{roller}.0_10.4_36.8_62.12_88.16_114.20_140.24_166.{linked.height}_192"
  )
  model.follow(linked)
  expect_to_match(tab, model, false)
}

fn take_step(tab: BrowserTab, edit model: Model, step: Step) {
  match step {
    :raise => tab.press_in(handle, "up")
    :lower => tab.press_in(handle, "down")
    :lemon => tab.click("Lemon")
    :cone => tab.click("Double cone")
    :start_over => if model.shown() != Setup {} { tab.click("Start this lane over") }
    :undo => tab.press("ctrl+z")
    :redo => tab.press("ctrl+shift+z")
    :reload => tab.reload()
  }

  shown = model.shown()
  is_set_aside = match step {
    :raise => model.change(Setup { ..shown, height: shown.height + 1 })
    :lower => model.change(Setup { ..shown, height: shown.height - 1 })
    :lemon | :cone => model.change(Setup { ..shown, is_lemon: step == :lemon })
    :start_over => model.change(Setup {})
    :undo => model.go(-1)
    :redo => model.go(1)
    :reload => {
      model.reload()
      false
    }
  }

  expect_to_match(tab, model, is_set_aside)
}

fn expect_to_match(tab: BrowserTab, model: Model, is_set_aside: Bool) {
  is_lemon = text_of(tab, ".rollers h3").starts_with("Lemon")
  expect Setup { height: setting_of(tab, handle), is_lemon } == model.shown()

  book = read_save(tab)
  expect setup_of(book.layout(:orchard)) == model.saved
  expect in_order(book.others(:orchard).map(setup_of))
    == in_order(model.aside.filter(spare => spare != model.saved))

  expect text_of(tab, ".toast").contains("set aside") == is_set_aside
  if is_set_aside { wait(6s) }
}

fn in_order(setups: [Setup]) -> List<Setup> { setups.sorted_by(it => (it.height, it.is_lemon)) }

// Each link is close to the saved rails, so that a change often turns one into the other.
test "what's shown, saved and set aside is as a plain model has it, whatever follows a link" {
  set_time_limit(240s)
  tab = open_page()
  var model = Model {}
  for _ in 0..20 {
    height = model.saved.height + Random.below(3) - 1
    follow(tab, edit model, Setup { height, is_lemon: Random.below(2) == 0 })
    for _ in 0..8 {
      steps = if Random.below(2) == 0 { [Step.undo, Step.redo][..] } else { Step.all[..] }
      take_step(tab, edit model, steps[Random.below(steps.size)])
    }
  }

  expect model.aside.size > 2
}

test "a link's rails that are changed into yours still don't cost you those" {
  set_time_limit(120s)
  tab = open_page()
  var model = Model {}
  take_step(tab, edit model, :raise)
  follow(tab, edit model, Setup { height: 30 })
  for step in [Step.lower, :undo, :raise, :reload] { take_step(tab, edit model, step) }
  expect model.saved == Setup { height: 31 } and model.aside == [Setup { height: 29 }]
}
