// Steps that work the handles with a pointer or a finger, for any page test.
import test_tabs { BrowserTab, css }

// A place on a board, in the terms that a player would use. On a bench, that's a trestle's number
// and a height or a gap, where the near rail's gaps are negative. On the lathe, it's centimeters
// right of the roller's center and above it.
pub type Spot = (F64, F64)

// A board is `across` units wide. `origin` is where it has the spot (0, 0), and `step` is how far
// right and down it goes for each 1 of a spot.
pub table Board | selector: Str          | across: F64 | origin: (F64, F64) | step: (F64, F64) {
  height        | ".bench-height .board" | 450.0       | (-10.0, 132.0)     | (54.0, -1.5)
  gap           | ".bench-gap .board"    | 450.0       | (-10.0, 94.0)      | (54.0, -0.3)
  lathe         | ".lathe .board"        | 290.0       | (145.0, 86.0)      | (1.0, -1.0)
}

// The pixels that it now takes for each 1 of a spot.
pub fn Board.scale(self, tab: BrowserTab) -> (F64, F64) {
  unit = tab.bounding_box(css(@selector)).width / @across
  (@step.0 * unit, @step.1 * unit)
}

fn Board.pixels(self, tab: BrowserTab, spot: Spot) -> (F64, F64) {
  (right, down) = @scale(tab)
  ((@origin.0 / @step.0 + spot.0) * right, (@origin.1 / @step.1 + spot.1) * down)
}

pub fn point_at(tab: BrowserTab, board: Board, spot: Spot) {
  (x, y) = board.pixels(tab, spot)
  tab.point_at(css(board.selector), x, y)
}

// This leaves the pointer down.
pub fn pull(tab: BrowserTab, board: Board, from: Spot, to: Spot) {
  point_at(tab, board, from)
  tab.pointer_down()
  point_at(tab, board, ((from.0 + to.0) / 2.0, (from.1 + to.1) / 2.0))
  point_at(tab, board, to)
}

pub fn touch(tab: BrowserTab, board: Board, spot: Spot, finger: Int = 1) {
  (x, y) = board.pixels(tab, spot)
  tab.finger_down(css(board.selector), x, y, finger: finger)
}

pub fn slide(tab: BrowserTab, board: Board, spot: Spot, finger: Int = 1) {
  (x, y) = board.pixels(tab, spot)
  tab.finger_move(css(board.selector), x, y, finger: finger)
}
