// The controls that the benches and the lathe share.
import icons { Icon }
import ../rules/shape { Limit }
import ../workshop
import ./drag { Pull }
import ./handle { Handle }

// Every setting meets a limit before it has gone this many centimeters, either way.
pub const far = 1000

// A handle only says that it was pressed. The event goes on to its board, which can measure it.
var pressed: Handle? = none

// Moves a handle by `cm`, as a step of its own. Returns any limit that stopped it on the lathe.
pub fn nudge(handle: Handle, cm: Int) -> Limit? {
  (next, limit) = handle.moved_to(handle.setting(workshop.layout) + cm, workshop.layout)
  workshop.change(handle.part(), next)
  limit
}

// Holds a drawing that's `size` units across and down, and the handles that are on it. The lathe's
// can be taken away under a pointer, and then never hears it let go. So a new one starts afresh.
pub view Board(size: (F64, F64), children: view(), on.pull: Pull) {
  <div
    class="board"
    on.mount={drag.forget_ended()}
    on.pointerdown={if @pressed.take() is some(handle) { drag.begin(handle, event, size) }}
    on.pointermove={if drag.pull_by(event) is some(pull) { on.pull(pull) }}
    on.pointerup={drag.let_go(event, false)}
    on.pointercancel={drag.let_go(event, true)}
  >
    children()
  </div>
}

// One handle on a board. Its caller gives it a place and a label, and is told how many centimeters
// a key asks it to go.
pub view Slider(handle: Handle, children: view(), on.select, on.step: Int, ...div) {
  live setting = handle.setting(workshop.layout)

  fn press_key(event: KeyEvent) {
    if event.ctrl or event.meta or event.alt { return }
    stride = if event.shift { 10 } else { 1 }
    match event.key {
      "ArrowUp" | "ArrowRight" => on.step(stride)
      "ArrowDown" | "ArrowLeft" => on.step(-stride)
      "Home" => on.step(-far)
      "End" => on.step(far)
      "Escape" => drag.cancel()
      else => return
    }

    event.prevent_default()
  }

  <div
    class="handle"
    role="slider"
    tabindex="0"
    aria-valuenow={@setting}
    aria-valuetext="{@setting} cm"
    on.focus={on.select()}
    on.pointerdown={
      on.select()
      @pressed = handle
    }
    on.keydown={press_key(event)}
    ...
  >
    children()
  </div>
}

// These buttons set the selected handle to the centimeter, which a finger can't. `less` and `more`
// are the words for what they do.
pub view Stepper(
  title: Str,
  less: Str,
  more: Str,
  can_go_down: Bool = true,
  can_go_up: Bool = true,
  on.step: Int,
) {
  <div class="stepper">
    <span>{title}</span>
    <button
      class="small icon"
      aria-label="{less} by 1 cm"
      disabled={not can_go_down}
      on.click={on.step(-1)}
    >
      <Icon name={icons.minus}/>
    </button>
    <button
      class="small icon"
      aria-label="{more} by 1 cm"
      disabled={not can_go_up}
      on.click={on.step(1)}
    >
      <Icon name={icons.plus}/>
    </button>
  </div>
}
