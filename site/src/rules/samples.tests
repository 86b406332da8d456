// Rails, rollers and links that several files' tests share.
import ./rails { Rails }
import ./shape { Setting, Shape }

// These rise 4 cm to the meter, and spread enough for the cone to climb them.
pub const uphill = Rails([0, 4, 8, 12, 16, 20, 24, 28], [10, 35, 60, 85, 110, 135, 160, 185])

// These fall 1 in 25, and run side by side.
pub const downhill = Rails([0, -4, -8, -12, -16, -20, -24, -28], [100; 8])

// The log gets as far as mark 262 on these, and rolls back to near the start.
pub const out_and_back = Rails([0, -10, -10, 5, 5, 5, 5, 5], [100; 8])

// These are too wide for the log at mark 400 alone.
pub const short_hole =
  Rails([0, -10, -20, -30, -30, -30, -30, -30], [10, 10, 10, 10, 181, 10, 10, 10])

// Few random rails would get a roller going, so a test can have them start high and narrow.
pub data AnyRails { drawn: Rails, is_launched: Bool }

pub fn AnyRails.rails(self) -> Rails {
  var rails = @drawn
  if @is_launched { (rails.trestles[0].height, rails.trestles[0].gap) = (80, 10) }
  rails
}

// A link's code for The Culvert's rails as they're found.
pub fn culvert_with(roller: Str) -> Text {
  "culvert.{roller}.0_10.4_50.10_100.18_160.26_230.28_190.30_190.32_190"
}

// This turned roller is just wide enough to cross.
pub const own_on_culvert = culvert_with("own_230_72_48_30_16_6")

type Width = Int where 100 <= it <= 260
type Radius = Int where 6 <= it <= 75

// Few random numbers keep every limit, so tests draw a wish, and turn a shape as near it as they
// can.
pub data Wish { width: Width, radii: [Radius; 5] }

pub fn Wish.shape(self) -> Shape {
  var shape = Shape { width: @width, radii: [30, 6, 6, 6, 6] }
  radii = @radii.sorted().reversed()
  for i, setting in [Setting.waist, :quarter, :half, :three_quarters, :tip] {
    _ = shape.turn(setting, radii[i])
  }

  shape
}
