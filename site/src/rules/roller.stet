// The rollers. Each is solid wood, turned on a lathe, and the same at both ends.
import ./shape { Shape, it_only_thins_outward }
import ./units { centimeters, meters, microns_per_cm }

pub type Roller = cone | lemon | top | spindle | log | own(Shape)

pub const stock: List<Roller> = [:cone, :lemon, :top, :spindle, :log]

// From tip to tip, in centimeters.
pub fn Roller.width(self) -> Int {
  match self {
    :cone => 200
    :lemon => 190
    :top => 150
    :spindle => 260
    :log => 180
    :own(shape) => shape.width
  }
}

// This and the tip are radii, in centimeters.
pub fn Roller.waist(self) -> Int {
  match self {
    :cone => 60
    :lemon => 56
    :top => 75
    :spindle => 48
    :log => 30
    :own(shape) => shape.radii[0]
  }
}

// The tips are blunt, since a roller that sank to a true point would spin there and never arrive
// anywhere.
pub fn Roller.tip(self) -> Int {
  match self {
    :cone => 7
    :lemon => 9
    :top => 6
    :spindle => 8
    :log => 30
    :own(shape) => shape.radii[4]
  }
}

pub fn Roller.title(self) -> Str {
  match self {
    :cone => "Double cone"
    :lemon => "Lemon"
    :top => "Humming top"
    :spindle => "Spindle"
    :log => "Honest log"
    :own(_) => "Your own"
  }
}

// Fractions of a width or of a radius are in millionths.
const whole = 1_000_000

// Whether the roller reaches both rails when they're this many micrometers apart.
pub fn Roller.spans(self, gap: Int) -> Bool { gap <= @width() * microns_per_cm }

// The radius of the two circles on the roller that are `gap` apart. Both are in micrometers.
pub fn Roller.radius_at(self, gap: Int) -> Int {
  require 0 <= gap <= @width() * microns_per_cm
  claim @tip() * microns_per_cm <= result <= @waist() * microns_per_cm

  if self is :own(shape) { return shape.radius_at(gap) }
  outward = gap * (whole / microns_per_cm) / @width()
  @tip() * microns_per_cm + (@waist() - @tip()) * @fullness(outward) / (whole / microns_per_cm)
}

// A stock profile: how much of the waist's bulge is left, part of the way out to a tip.
fn Roller.fullness(self, outward: Int) -> Int {
  require self is not :own(_), 0 <= outward <= whole
  claim 0 <= result <= whole

  left = whole - outward
  match self {
    :lemon => whole - outward * outward / whole
    :top => (left + 2 * left * left / whole) / 3
    else => left
  }
}

// Whether rails that are `gap` apart meet a flat stretch of its outline.
pub fn Roller.is_flat_at(self, gap: Int) -> Bool {
  require 0 <= gap <= @width() * microns_per_cm
  claim self is :own(_) or result == (self == :log)

  if self is :own(shape) { shape.is_flat_at(gap) } else { self == :log }
}

pub proof fn wider_rails_never_meet_a_fatter_part(roller: Roller, narrow: Int, wide: Int) {
  require 0 <= narrow <= wide <= roller.width() * microns_per_cm
  claim roller.radius_at(wide) <= roller.radius_at(narrow)

  if roller is :own(shape) { it_only_thins_outward(shape, narrow, wide) }
}

// Only a flat stretch is as fat all the way along.
pub proof fn a_centimeter_wider_meets_a_thinner_part(roller: Roller, narrow: Int, wide: Int) {
  require 100_000 <= narrow, narrow + 10_000 <= wide <= roller.width() * microns_per_cm
  require not roller.is_flat_at(narrow)
  claim roller.radius_at(wide) < roller.radius_at(narrow)

  if roller is :own(shape) {
    it_only_thins_outward(shape, narrow, wide)
    return
  }

  // Even on the widest roller, a centimeter is over a 300th of the way out.
  (near, far) = (narrow * 100 / roller.width(), wide * 100 / roller.width())
  profiles_fall_away(roller, near, far)
}

proof fn profiles_fall_away(roller: Roller, near: Int, far: Int) {
  require roller is not :own(_), 33_000 <= near, near + 3_300 <= far <= whole
  claim roller.fullness(far) + 100 <= roller.fullness(near)

  prove (whole - far) * (whole - far) <= (whole - near) * (whole - near)
}

// The nearest that the lathe comes to it: its five radii to the centimeter, with halves rounded up.
pub fn Roller.copy_shape(self) -> Shape {
  var radii = [0; 5]
  for i in 0..5 {
    radii[i] = (@radius_at(@width() * microns_per_cm * i / 4) + microns_per_cm / 2) / microns_per_cm
  }

  Shape { width: @width(), radii }
}

// It's drawn in this many straight pieces from its waist to a tip. One of your own needs a multiple
// of four, or its corners would be cut off.
pub fn Roller.pieces(self) -> Int {
  if self is :own(_) { 12 } else { 10 }
}

// The ends of those pieces are numbered from the far tip to the near one. This gives the gap that
// would meet one, which is negative on the far side, and its radius. Both are in micrometers.
pub fn Roller.corner(self, number: Int) -> (Int, Int) {
  gap = @width() * microns_per_cm * (number - @pieces()) / @pieces()
  (gap, @radius_at(gap.abs()))
}

// The outline that the lathe leaves, in centimeters along the axle and away from it.
pub fn Roller.outline(self) -> List<(F64, F64)> {
  half = List.filled_by(2 * @pieces() + 1, i => {
    (gap, radius) = @corner(i)
    (centimeters(gap) / 2.0, centimeters(radius))
  })

  half + half.reversed().map(((along, radius)) => (along, -radius))
}

// A radius of gyration in meters: how far from the axis a hoop of the same weight would have to be,
// to be as hard to spin. The proofs about speed and spin cover this range.
pub type Gyration = F64 where 0.1 <= it <= 1.0

// The stock rollers' are worked out by the build, which fails if one is out of range.
const gyrations: List<Gyration> = stock.map(roller => Gyration(roller.sum_disks()))

pub fn Roller.gyration(self) -> Gyration {
  if self is :own(shape) { return Gyration(shape.gyration()) }
  gyrations[stock.find(self) else panic("every other roller is in stock")]
}

// Finds the radius of gyration from a stack of thin disks.
fn Roller.sum_disks(self) -> F64 {
  disks = 100
  var mass = 0.0, inertia = 0.0
  for disk in 0..disks {
    radius = meters(@radius_at(@width() * microns_per_cm * (2 * disk + 1) / (2 * disks)))
    mass += radius.powi(2)
    inertia += radius.powi(4) / 2.0
  }

  (inertia / mass).sqrt()
}
