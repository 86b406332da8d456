// Follows the pointer that holds a handle, on either drawing or on the lathe.
//
// A board can shift or change size under a held handle, as when a change clears the verdict and a
// scrollbar goes. So it's measured just once, and after that only the pointer is.
import ./history { Part }
import ./workshop

// `from` is in the window's pixels, and `scale` is how many of the board's units each one covered.
data Grip { pointer: Int, from: (F64, F64), scale: F64, window: (Int, Int) }

var grip: Grip? = none

// Begins a drag, unless it's the wrong button or there's one already. The event is the board's,
// which is `across` units wide.
pub fn take_hold(event: PointerEvent, part: Part, across: F64) -> Bool {
  if event.button != 0 or workshop.is_dragging { return false }
  workshop.begin_drag(part)
  @grip = Grip {
    pointer: event.id,
    from: (event.client_x, event.client_y),
    scale: across / event.width,
    window: Window.size(),
  }

  true
}

// How far right and down the pointer has taken its handle, in the board's units, if it holds one.
pub fn moved(event: PointerEvent) -> (F64, F64)? {
  held = try held_by(event)
  ((event.client_x - held.from.0) * held.scale, (event.client_y - held.from.1) * held.scale)
}

pub fn let_go(event: PointerEvent, is_canceled: Bool) {
  if held_by(event) is none { return }
  @grip = none
  if is_canceled { workshop.cancel_drag() } else { workshop.end_drag() }
}

// A pointer's event can come before the window says that it was resized.
fn held_by(event: PointerEvent) -> Grip? {
  end_if_resized()
  if @grip?.pointer == event.id { @grip } else { none }
}

// When a window is resized, zoomed or turned, a pointer that's still can be somewhere else in it.
fn end_if_resized() {
  held = @grip else return
  if held.window == Window.size() { return }
  @grip = none
  workshop.end_drag()
}

task watch_window {
  loop {
    await Window.wait_for(["resize"])
    end_if_resized()
  }
}
