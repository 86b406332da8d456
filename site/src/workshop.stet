// The lane that's open, and how its rails and roller are set.
import ./history { Part }
import ./keeper
import ./rules/dials { Dial }
import ./rules/lanes { Lane, Layout }
import ./rules/rails { TrestleIndex }
import ./rules/roller { Roller }
import ./rules/shape { Limit, Setting }
import ./rules/trial { Trial }
import ./saved
import ./show

data Drag { part: Part, before: Layout }

pub var lane = saved.notebook.open
pub var layout = saved.notebook.layout(saved.notebook.open)
pub var selected: TrestleIndex = 3

// The whole of a handle's drag is one step.
var open_drag: Drag? = none

pub live plan = @lane.plan()
pub live trial = Trial(@plan, @layout)
pub live is_dragging = @open_drag is not none
pub live is_turning = @open_drag?.part == :roller

// The run that's shown and judged is on the very rails and roller that the drawings show.
tested claim @trial.run.course.rails == @layout.rails and @trial.run.course.roller == @layout.roller
tested claim @trial.plan == @lane.plan()

// They're also the ones that are saved, unless they're being dragged or are an unchanged link's.
tested claim @is_dragging or keeper.is_borrowed(@layout) or @layout == saved.notebook.layout(@lane)

pub fn open(next: Lane) {
  if next == @lane { return }
  end_drag()
  @lane = next
  load()
  saved.keep_open(next)
  show.look_from(:farmer)
}

// Follows another tab's change to this lane, so that the next change here isn't saved over it.
pub fn catch_up() {
  if keeper.is_out_of_date(@lane) { load() }
}

// Shows a link's layout, without saving it. If it comes with a stock roller, yours stays at hand,
// as it does when you choose one.
pub fn borrow(next: Lane, linked: Layout) {
  open(next)
  offered = Layout { ..@layout.with_roller(linked.roller), rails: linked.rails }
  if offered == @layout { return }
  history.record(:whole, @layout)
  keeper.borrow(offered)
  put(:whole, offered)
}

pub fn swap() {
  end_drag()
  saved.swap(@lane)
  load()
}

pub fn select(index: TrestleIndex) { @selected = index }

pub fn set(dial: Dial, index: TrestleIndex, cm: Int) { change(:trestle, turned(dial, index, cm)) }

pub fn nudge(dial: Dial, index: TrestleIndex, cm: Int) {
  set(dial, index, dial.setting(@layout, index) + cm)
}

pub fn choose_roller(roller: Roller) { change(:roller, @layout.with_roller(roller)) }
pub fn start_over() { change(:whole, @plan.start) }

// Shapes your own roller, as one step. Returns the limit that stopped it, if one did.
pub fn turn(setting: Setting, cm: Int) -> Limit? {
  begin_drag(:roller)
  limit = drag_shape(setting, cm)
  end_drag()
  limit
}

pub fn begin_drag(part: Part) {
  end_drag()
  @open_drag = Drag { part, before: @layout }
}

pub fn drag(dial: Dial, index: TrestleIndex, cm: Int) {
  if @open_drag?.part == :trestle { put(:trestle, turned(dial, index, cm)) }
}

pub fn drag_shape(setting: Setting, cm: Int) -> Limit? {
  if @open_drag?.part != :roller { return none }
  :own(held) = @layout.roller else return none
  var shape = held
  limit = shape.turn(setting, cm)
  put(:roller, @layout.with_roller(:own(shape)))
  limit
}

pub fn end_drag() {
  ended = @open_drag.take() else return
  if ended.before == @layout { return }
  history.record(ended.part, ended.before)
  keeper.keep_change(@lane, ended.before, @layout)
}

pub fn cancel_drag() {
  canceled = @open_drag.take() else return
  put(canceled.part, canceled.before)
}

pub fn undo_change() { retrace(history.go_back) }
pub fn redo_change() { retrace(history.go_forward) }

fn retrace(step: fn(Layout) -> (Part, Layout)?) {
  end_drag()
  (part, reached) = step(@layout) else return
  put(part, reached)
  keeper.keep(@lane, @layout)
}

// Starts afresh from the notebook's layout.
fn load() {
  (@layout, @open_drag) = (keeper.load(@lane), none)
  history.clear()
  show.reset()
}

fn turned(dial: Dial, index: TrestleIndex, cm: Int) -> Layout {
  var next = @layout
  dial.set(edit next, index, cm)
  next
}

// Makes a change that Undo can take back.
fn change(part: Part, next: Layout) {
  begin_drag(part)
  put(part, next)
  end_drag()
}

// A run that's being shown belongs to the old layout, so the show has to hear of every change.
fn put(part: Part, next: Layout) {
  admitted = @plan.admit(next)
  if admitted == @layout { return }
  watched = @trial
  @layout = admitted
  if part == :trestle { show.follow_adjustment(watched) } else { show.reset() }
}
