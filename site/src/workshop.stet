// The lane that's open, and how its rails and roller are set. Every change is made here, and is
// passed on to the show, to Undo's history and to the keeper, which saves it.
import ./handles/drag
import ./history { Part }
import ./keeper
import ./rules/lanes { Lane, Layout }
import ./rules/rails { TrestleIndex }
import ./rules/roller { Roller }
import ./rules/trial { Trial }
import ./saved
import ./show

pub var lane = saved.notebook.open
pub var layout = saved.notebook.layout(saved.notebook.open)
pub var selected: TrestleIndex = 3

pub live plan = @lane.plan()
pub live trial = Trial(@plan, @layout)

// The run that's shown and judged is on the very rails and roller that the drawings show.
tested claim @trial.run.course.rails == @layout.rails and @trial.run.course.roller == @layout.roller
tested claim @trial.plan == @lane.plan()

// They're also the ones that are saved, unless they're being dragged or are an unchanged link's.
tested claim drag.dragged is not none
  or keeper.is_borrowed(@layout)
  or @layout == saved.notebook.layout(@lane)

pub fn open(next: Lane) {
  if next == @lane { return }
  drag.finish()
  @lane = next
  load()
  saved.keep_open(next)
  show.look_from(:farmer)
}

// Follows another tab's change to this lane, so that the next change here isn't saved over it.
pub fn catch_up() {
  if keeper.is_out_of_date(@lane) { load() }
}

// Shows a link's layout, without saving it. If it comes with a stock roller, yours stays at hand,
// as it does when you choose one.
pub fn borrow(next: Lane, linked: Layout) {
  open(next)
  offered = Layout { ..@layout.with_roller(linked.roller), rails: linked.rails }
  if offered == @layout { return }
  history.record(:whole, @layout)
  keeper.borrow(offered)
  preview(:whole, offered)
}

pub fn swap() {
  drag.finish()
  saved.swap(@lane)
  load()
}

pub fn select(index: TrestleIndex) { @selected = index }
pub fn choose_roller(roller: Roller) { change(:roller, @layout.with_roller(roller)) }
pub fn start_over() { change(:whole, @plan.start) }
pub fn undo_change() { retrace(history.go_back) }
pub fn redo_change() { retrace(history.go_forward) }

// Makes a change as one step, after that of any drag.
pub fn change(part: Part, next: Layout) {
  drag.finish()
  before = @layout
  preview(part, next)
  commit(part, before)
}

// Shows a layout, and leaves it unsaved. A run that's being shown belongs to the old one, so the
// show has to hear of every change.
pub fn preview(part: Part, next: Layout) {
  admitted = @plan.admit(next)
  if admitted == @layout { return }
  watched = @trial
  @layout = admitted
  if part == :trestle { show.follow_adjustment(watched) } else { show.reset() }
}

// Saves the layout that's shown, as one step from `before` that Undo can take back.
pub fn commit(part: Part, before: Layout) {
  if before == @layout { return }
  history.record(part, before)
  keeper.keep_change(@lane, before, @layout)
}

fn retrace(step: fn(Layout) -> (Part, Layout)?) {
  drag.finish()
  (part, reached) = step(@layout) else return
  preview(part, reached)
  keeper.keep(@lane, @layout)
}

// Starts afresh from the lane's saved layout.
fn load() {
  drag.discard()
  @layout = keeper.load(@lane)
  history.clear()
  show.reset()
}
