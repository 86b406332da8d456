// The shape of a roller of your own, and the limits that it's turned within. All lengths are in
// whole centimeters, but for gaps and the radii at them, which are in micrometers.
import ./units { microns_per_cm }

pub const narrowest = 100
pub const widest = 260
pub const thinnest_waist = 30
pub const fattest_waist = 75
pub const thinnest_tip = 6
pub const most_liters = 1100

// The radii are at even steps from the waist to the tip. No Shape breaks a limit, however it's made
// or read.
pub data Shape { width: Int, radii: [Int; 5] } where broken_limit(width, radii) is none

pub type Limit = narrow | wide | thin_waist | fat_waist | thin_tip | bulge | wood

// Returns none if these sizes break a limit.
pub fn Shape.of_sizes(width: Int, radii: [Int; 5]) -> Shape? {
  claim (result is not none) == keeps_the_limits(width, radii)
  claim if result is some(shape) { shape.width == width and shape.radii == radii }

  if broken_limit(width, radii) is not none { return none }
  Shape { width, radii }
}

// The wood comes last, since only sizes that are in range can be multiplied safely.
fn broken_limit(width: Int, radii: [Int; 5]) -> Limit? {
  if width < narrowest { return :narrow }
  if width > widest { return :wide }
  if radii[0] < thinnest_waist { return :thin_waist }
  if radii[0] > fattest_waist { return :fat_waist }
  if radii[4] < thinnest_tip { return :thin_tip }
  if not (radii[0] >= radii[1] >= radii[2] >= radii[3] >= radii[4]) { return :bulge }
  if liters_in(width, radii) > most_liters { :wood } else { none }
}

// The radius of the two circles that are `gap` apart.
pub fn Shape.radius_at(self, gap: Int) -> Int {
  require 0 <= gap <= @width * microns_per_cm
  claim @radii[4] * microns_per_cm <= result <= @radii[0] * microns_per_cm

  (stretch, along) = @place_of(gap)
  (inner, outer) = (@radii[stretch], @radii[stretch + 1])
  proof falls_evenly(inner - outer, @width, along, along)
  inner * microns_per_cm - (inner - outer) * along / @width
}

// Whether those circles are on a flat stretch. Where two stretches meet, that's the outer one.
pub fn Shape.is_flat_at(self, gap: Int) -> Bool {
  require 0 <= gap <= @width * microns_per_cm

  (stretch, _) = @place_of(gap)
  @radii[stretch] == @radii[stretch + 1]
}

// Which stretch a gap meets, and how far along it, on a scale that makes it the roller's width
// long.
fn Shape.place_of(self, gap: Int) -> (Int, Int) {
  require 0 <= gap <= @width * microns_per_cm
  claim 0 <= result.0 <= 3 and 0 <= result.1 <= @width * 10_000
  claim result.0 == 3 or result.1 < @width * 10_000
  claim result.0 * @width * 10_000 + result.1 == 4 * gap

  length = @width * microns_per_cm
  stretch = min(4 * gap / length, 3)
  (stretch, 4 * gap - stretch * length)
}

// Its radius of gyration, in meters. The square of a disk's is half that of its radius, and each
// disk counts by its weight.
pub fn Shape.gyration(self) -> F64 {
  claim 0.1 <= result <= 1.0

  squared = F64(3 * sum_stretches(@radii, fourth_powers)) / F64(10 * sum_stretches(@radii, squares))
  squared.sqrt() / 100.0
}

// The wood that it takes, rounded up.
pub fn Shape.liters(self) -> Int {
  claim 0 < result <= 1100

  liters_in(@width, @radii)
}

// Each stretch is a cone with its point cut off, an eighth of the width long, and there's one at
// each end. Nine places of pi are enough to round every shape as pi itself would.
fn liters_in(width: Int, radii: [Int; 5]) -> Int {
  (width * sum_stretches(radii, squares) * 3_141_592_654).ceil_div(12_000 * 1_000_000_000)
}

fn sum_stretches(radii: [Int; 5], f: fn(Int, Int) -> Int) -> Int {
  f(radii[0], radii[1]) + f(radii[1], radii[2]) + f(radii[2], radii[3]) + f(radii[3], radii[4])
}

// Three times the mean square of a radius that runs straight from `a` to `b`.
fn squares(a: Int, b: Int) -> Int { a * a + a * b + b * b }

// Five times its mean fourth power.
fn fourth_powers(a: Int, b: Int) -> Int { a * a * squares(a, b) + (a + b) * b * b * b }

// The six things that the lathe sets. A radius is so many quarters of the way from the waist to the
// tip, which is also its place in a Shape's `radii`.
pub table Setting | title: Str       | quarters_out: Int? {
  width           | "Width"          | none
  waist           | "Waist"          | 0
  quarter         | "Quarter"        | 1
  half            | "Half"           | 2
  three_quarters  | "Three quarters" | 3
  tip             | "Tip"            | 4
}

pub fn Shape.size(self, setting: Setting) -> Int {
  if setting.quarters_out is some(quarters) { @radii[quarters] } else { @width }
}

// Takes one setting toward `cm`, as far as it can go. Returns the limit that stopped it short.
pub fn Shape.turn(edit self, setting: Setting, cm: Int) -> Limit? {
  claim terminates
  claim every other: Setting { other == setting or @size(other) == old @size(other) }
  claim (result is none) == (@size(setting) == cm)
  claim min(old @size(setting), cm) <= @size(setting) <= max(old @size(setting), cm)

  // One more centimeter would have broken that very limit.
  claim if result is some(limit) {
    (width, radii) = @moved(setting, if cm > @size(setting) { 1 } else { -1 })
    breaks(width, radii, limit)
  }

  while @size(setting) != cm {
    decreases (cm - @size(setting)).abs()

    (width, radii) = @moved(setting, if cm > @size(setting) { 1 } else { -1 })
    self = Shape.of_sizes(width, radii) else return broken_limit(width, radii)
  }

  none
}

// Its sizes, with one of them changed.
fn Shape.moved(self, setting: Setting, cm: Int) -> (Int, [Int; 5]) {
  require -1 <= cm <= 1
  claim result.0 == @width + (if setting == :width { cm } else { 0 })
  claim every i in 0..5 {
    result.1[i] == @radii[i] + (if setting.quarters_out == i { cm } else { 0 })
  }

  quarters = setting.quarters_out else return (@width + cm, @radii)
  var radii = @radii
  radii[quarters] += cm
  (@width, radii)
}

// The limits as the player is told them. They give their own figures, so that a slip in the code
// can't change them too.
spec fn keeps_the_limits(width: Int, radii: [Int; 5]) -> Bool {
  every limit: Limit { not breaks(width, radii, limit) }
}

spec fn breaks(width: Int, radii: [Int; 5], limit: Limit) -> Bool {
  [a, b, c, d, e] = radii
  match limit {
    :narrow => width < 100
    :wide => width > 260
    :thin_waist => a < 30
    :fat_waist => a > 75
    :thin_tip => e < 6
    :bulge => b > a or c > b or d > c or e > d

    // The volume is π/12 of this product, so 1,100 liters is 4,201,690.5 of it.
    :wood => width * (a * a + 2 * (b * b + c * c + d * d) + e * e + a * b + b * c + c * d + d * e)
      > 4_201_690
  }
}

pub proof fn every_shape_keeps_the_limits(shape: Shape) {
  claim keeps_the_limits(shape.width, shape.radii)
}

// The outline runs straight from each radius to the next, to within a micrometer. `along` is how
// much wider the gap is than at the first of them, in quarters of a micrometer.
pub proof fn its_outline_runs_straight(shape: Shape, stretch: Int, gap: Int) {
  spec along = 4 * gap - stretch * shape.width * 10_000

  require 0 <= stretch <= 3, 0 <= along <= shape.width * 10_000

  spec (inner, outer) = (shape.radii[stretch], shape.radii[stretch + 1])
  spec fall = inner * 10_000 - shape.radius_at(gap)
  claim fall * shape.width <= (inner - outer) * along < (fall + 1) * shape.width
  claim if along < shape.width * 10_000 { shape.is_flat_at(gap) == (inner == outer) }
}

pub proof fn it_only_thins_outward(shape: Shape, narrow: Int, wide: Int) {
  require 0 <= narrow <= wide <= shape.width * microns_per_cm
  claim shape.radius_at(wide) <= shape.radius_at(narrow)
  claim if narrow + 10_000 <= wide and not shape.is_flat_at(narrow) {
    shape.radius_at(wide) < shape.radius_at(narrow)
  }

  ((first, near), (last, far)) = (shape.place_of(narrow), shape.place_of(wide))
  falls_evenly(
    shape.radii[first] - shape.radii[first + 1],
    shape.width,
    near,
    if first == last { far } else { near },
  )
}

// How much of its fall a stretch has made, at two places along it.
proof fn falls_evenly(fall: Int, width: Int, near: Int, far: Int) {
  require 0 <= fall <= 69, 100 <= width <= 260, 0 <= near <= far <= width * 10_000
  claim 0 <= fall * near / width <= fall * far / width <= fall * 10_000
  claim if fall > 0 and near < width * 10_000 { fall * near / width < fall * 10_000 }
  claim if fall > 0 and near + width <= far { fall * near / width < fall * far / width }
}
