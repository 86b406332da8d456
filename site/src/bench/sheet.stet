// Where things go on the two drawings. Lengths that come in are in centimeters.
import ../rules/rails { trestle_spacing }

pub const width = 450.0
pub const height = 208.0

// The gap's drawing is the same above and below this line.
pub const middle = 94.0

pub const units_per_height = 1.5
pub const units_per_gap = 0.3

pub fn x_of(mark: F64) -> F64 { 44.0 + mark * 0.54 }
pub fn trestle_x(index: Int) -> F64 { x_of(F64(index * trestle_spacing)) }
pub fn height_y(cm: F64) -> F64 { 132.0 - cm * units_per_height }

// `side` is -1 for the far rail, and 1 for the near one.
pub fn gap_y(cm: F64, side: F64) -> F64 { middle + side * cm * units_per_gap }
