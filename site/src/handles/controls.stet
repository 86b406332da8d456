// The controls that the benches and the lathe share.
import ../rules/shape { Limit }
import ../workshop
import ./drag { Pull }
import ./handle { Handle }

// A handle only says that it was pressed. The event goes on to its board, which can measure it.
var pressed: Handle? = none

pub fn press(handle: Handle) { @pressed = handle }

// Moves a handle by `cm`, as a step of its own. Returns any limit that stopped it on the lathe.
pub fn nudge(handle: Handle, cm: Int) -> Limit? {
  (next, limit) = handle.moved_to(handle.setting(workshop.layout) + cm, workshop.layout)
  workshop.change(handle.part(), next)
  limit
}

// Holds a drawing that's `size` units across and down, and the handles that are on it. The lathe's
// can be taken away under a pointer, and then never hears it let go. So a new one starts afresh.
pub view Board(size: (F64, F64), children: view(), on.pull: Pull) {
  <div
    class="board"
    on.mount={drag.forget_ended()}
    on.pointerdown={if @pressed.take() is some(handle) { drag.begin(handle, event, size) }}
    on.pointermove={if drag.pull_by(event) is some(pull) { on.pull(pull) }}
    on.pointerup={drag.let_go(event, false)}
    on.pointercancel={drag.let_go(event, true)}
  >
    children()
  </div>
}
