// The drag of a handle, on either bench or on the lathe. There's only ever one. Its moves are shown
// as they come, and when it ends they're saved and undone as one step.
//
// A board can shift or change size under a held handle, as when a change clears the verdict and a
// scrollbar goes. So it's measured just once, and after that only the pointer is.
import ../rules/lanes { Layout }
import ../rules/shape { Limit }
import ../workshop
import ./handle { Handle }

data Drag {
  handle: Handle,
  before: Layout,
  pointer: Int,
  from: (F64, F64),    // This is where it was pressed, in the window's pixels.
  board_y: F64,        // This is how far down the board that was, in the board's units.
  scale: F64,          // Each pixel covered this many units.
  window: (Int, Int),  // This was the window's size.

  // Escape, Undo or any other change ends a drag while its pointer is still down. That pointer no
  // longer moves the handle. It's still followed until it lets go, since each of its moves clears
  // any limit that the lathe is naming.
  has_ended: Bool = false,
}

// The pointer took hold `board_y` down the board, when the handle was at `setting`. It has since
// gone this far right and down. All but the setting are in the board's units.
pub data Pull { handle: Handle, setting: Int, board_y: F64, right: F64, down: F64 }

var drag: Drag? = none

// The handle that's being dragged.
pub live dragged: Handle? = if @drag is some(drag) and not drag.has_ended {
  drag.handle
} else {
  none
}

// Does nothing if it's the wrong button, or there's a drag already. The event is the board's, which
// is `size` units across and down.
pub fn begin(handle: Handle, event: PointerEvent, size: (F64, F64)) {
  if event.button != 0 or @dragged is not none { return }
  @drag = Drag {
    handle,
    before: workshop.layout,
    pointer: event.id,
    from: (event.client_x, event.client_y),
    board_y: event.y * size.1 / event.height,
    scale: size.0 / event.width,
    window: Window.size(),
  }
}

// Gives none for any pointer but the drag's.
pub fn pull_by(event: PointerEvent) -> Pull? {
  held = try held_by(event)
  Pull {
    handle: held.handle,
    setting: held.handle.setting(held.before),
    board_y: held.board_y,
    right: (event.client_x - held.from.0) * held.scale,
    down: (event.client_y - held.from.1) * held.scale,
  }
}

// Takes the handle that's being dragged toward `cm`. Returns any limit that stopped it on the
// lathe.
pub fn move_to(cm: Int) -> Limit? {
  handle = try @dragged
  (next, limit) = handle.moved_to(cm, workshop.layout)
  workshop.preview(handle.part(), next)
  limit
}

pub fn let_go(event: PointerEvent, is_canceled: Bool) {
  if held_by(event) is none { return }
  if is_canceled { cancel() } else { finish() }
  @drag = none
}

// There are three ways to end a drag. This keeps the setting that it has reached.
pub fn finish() {
  if end() is some(ended) { workshop.commit(ended.handle.part(), ended.before) }
}

// This puts the setting back.
pub fn cancel() {
  if end() is some(ended) { workshop.preview(ended.handle.part(), ended.before) }
}

// This does neither, and is for when the whole layout is about to be replaced.
pub fn discard() { _ = end() }

// Stops following the pointer of a drag that has ended.
pub fn forget_ended() {
  if @dragged is none { @drag = none }
}

// Gives none if there was no drag to end.
fn end() -> Drag? {
  open = try @drag
  if open.has_ended { return none }
  @drag = Drag { ..open, has_ended: true }
  open
}

// A pointer's event can come before the window says that it was resized.
fn held_by(event: PointerEvent) -> Drag? {
  finish_if_resized()
  if @drag?.pointer == event.id { @drag } else { none }
}

// When a window is resized, zoomed or turned, a pointer that's still can be somewhere else in it.
fn finish_if_resized() {
  held = @drag else return
  if held.window == Window.size() { return }
  finish()
  @drag = none
}

task watch_window {
  loop {
    await Window.wait_for(["resize"])
    finish_if_resized()
  }
}
