// The lane that's open, and how its rails and roller are set.
import extra/undo
import widgets/toasts
import ./rules/dials { Dial }
import ./rules/lanes { Lane, Layout }
import ./rules/rails { TrestleIndex }
import ./rules/roller { Roller }
import ./rules/shape { Limit, Setting }
import ./rules/trial { Trial }
import ./saved
import ./show

pub var lane = saved.notebook.open
pub var layout = saved.notebook.layout(saved.notebook.open)
pub var selected: TrestleIndex = 3

// The notebook's layout for this lane, when this tab last read or wrote it.
var kept = saved.notebook.layout(saved.notebook.open)

// A link's rails have been set up, and nothing has yet been saved over the player's own.
var is_borrowing = false

var history = undo.History<Layout>.new()

// While a handle is being dragged, this is the layout from before. The whole drag is one step.
var before_drag: Layout? = none

pub live plan = @lane.plan()
pub live trial = Trial(@plan, @layout)
pub live is_dragging = @before_drag is not none
pub live can_undo = @history.can_undo()
pub live can_redo = @history.can_redo()

// The run that's shown and judged is on the very rails and roller that the drawings show.
tested claim @trial.run.course.rails == @layout.rails and @trial.run.course.roller == @layout.roller
tested claim @trial.plan == @lane.plan()

// They're also the ones that are saved, unless they're being dragged or are a link's.
tested claim @is_dragging or @is_borrowing or @layout == saved.notebook.layout(@lane)

pub fn open(next: Lane) {
  if next == @lane { return }
  end_drag()
  @lane = next
  load()
  saved.keep_open(next)
  show.look_from(:farmer)
}

// Follows another tab's change to this lane, so that the next change here isn't saved over it.
pub fn catch_up() {
  if saved.notebook.layout(@lane) != @kept { load() }
}

// Sets up someone else's rails. They aren't saved until you work on them, and then your own are set
// aside. If they come with a stock roller, yours stays at hand, as it does when you choose one.
pub fn borrow(next: Lane, linked: Layout) {
  open(next)
  borrowed = Layout { ..@layout.with_roller(linked.roller), rails: linked.rails }
  if borrowed == @layout { return }
  @history.record(@layout)
  @is_borrowing = true
  put(borrowed)
}

pub fn swap() {
  end_drag()
  saved.swap(@lane)
  load()
}

pub fn select(index: TrestleIndex) { @selected = index }

pub fn set(dial: Dial, index: TrestleIndex, cm: Int) { change(turned(dial, index, cm)) }

pub fn nudge(dial: Dial, index: TrestleIndex, cm: Int) {
  set(dial, index, dial.setting(@layout, index) + cm)
}

pub fn choose_roller(roller: Roller) { change(@layout.with_roller(roller)) }
pub fn start_over() { change(@plan.start) }

// Shapes your own roller, as one step. Returns the limit that stopped it, if one did.
pub fn turn(setting: Setting, cm: Int) -> Limit? {
  begin_drag()
  limit = drag_shape(setting, cm)
  end_drag()
  limit
}

pub fn begin_drag() {
  end_drag()
  @before_drag = @layout
}

pub fn drag(dial: Dial, index: TrestleIndex, cm: Int) {
  if @is_dragging { put(turned(dial, index, cm)) }
}

pub fn drag_shape(setting: Setting, cm: Int) -> Limit? {
  if not @is_dragging { return none }
  :own(held) = @layout.roller else return none
  var shape = held
  limit = shape.turn(setting, cm)
  put(@layout.with_roller(:own(shape)))
  limit
}

pub fn end_drag() {
  before = @before_drag.take() else return
  if before == @layout { return }
  @history.record(before)
  keep()
}

pub fn cancel_drag() { put(@before_drag.take() else return) }

pub fn undo_change() {
  end_drag()
  if @history.undo(edit @layout) { retrace() }
}

pub fn redo_change() {
  end_drag()
  if @history.redo(edit @layout) { retrace() }
}

fn retrace() {
  keep()
  show.reset()
}

// Starts afresh from the notebook's layout.
fn load() {
  @kept = saved.notebook.layout(@lane)
  (@layout, @before_drag, @is_borrowing) = (@kept, none, false)
  @history.clear()
  show.reset()
}

fn keep() {
  if @layout == @kept { return }
  if @is_borrowing and @kept != @plan.start {
    saved.set_aside(@lane)
    toasts.show("Your own rails are set aside. The swap button brings them back.")
  }

  saved.keep_layout(@lane, @layout)
  (@kept, @is_borrowing) = (@layout, false)
}

fn turned(dial: Dial, index: TrestleIndex, cm: Int) -> Layout {
  var next = @layout
  dial.set(edit next, index, cm)
  next
}

// Makes a change that Undo can take back.
fn change(next: Layout) {
  begin_drag()
  put(next)
  end_drag()
}

// A run that's being shown belongs to the old rails, so any change ends it.
fn put(next: Layout) {
  admitted = @plan.admit(next)
  if admitted == @layout { return }
  @layout = admitted
  show.reset()
}
