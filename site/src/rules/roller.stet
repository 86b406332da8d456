// The rollers. Each is solid wood, turned on a lathe, and the same at both ends.
import ./units { centimeters, meters, microns_per_cm }

// The width is from tip to tip, and `waist` and `tip` are radii. All are in centimeters. The tips
// are blunt, since a roller that sank to a true point would spin there and never arrive anywhere.
pub table Roller | title: Str    | width: Int | waist: Int | tip: Int {
  cone           | "Double cone" | 200        | 60         | 7
  lemon          | "Lemon"       | 190        | 56         | 9
  top            | "Humming top" | 150        | 75         | 6
  spindle        | "Spindle"     | 260        | 48         | 8
  log            | "Honest log"  | 180        | 30         | 30
}

// Fractions of a width or of a radius are in millionths.
const whole = 1_000_000

// Whether the roller reaches both rails when they're this many micrometers apart.
pub fn Roller.spans(self, gap: Int) -> Bool { gap <= @width * microns_per_cm }

// The radius of the two circles on the roller that are `gap` apart. Both are in micrometers.
pub fn Roller.radius_at(self, gap: Int) -> Int {
  require 0 <= gap <= @width * microns_per_cm
  claim @tip * microns_per_cm <= result <= @waist * microns_per_cm

  outward = gap * (whole / microns_per_cm) / @width
  @tip * microns_per_cm + (@waist - @tip) * @fullness(outward) / (whole / microns_per_cm)
}

// The profile: how much of the waist's bulge is left, part of the way out to a tip.
fn Roller.fullness(self, outward: Int) -> Int {
  require 0 <= outward <= whole
  claim 0 <= result <= whole

  left = whole - outward
  match self {
    :cone | :spindle | :log => left
    :lemon => whole - outward * outward / whole
    :top => (left + 2 * left * left / whole) / 3
  }
}

pub proof fn wider_rails_never_meet_a_fatter_part(roller: Roller, narrow: Int, wide: Int) {
  require 0 <= narrow <= wide <= roller.width * microns_per_cm
  claim roller.radius_at(wide) <= roller.radius_at(narrow)
}

// Only the log is as fat all the way along.
pub proof fn a_centimeter_wider_meets_a_thinner_part(roller: Roller, narrow: Int, wide: Int) {
  require roller != :log,
    100_000 <= narrow,
    narrow + 10_000 <= wide <= roller.width * microns_per_cm
  claim roller.radius_at(wide) < roller.radius_at(narrow)

  // Even on the widest roller, a centimeter is over a 300th of the way out.
  (near, far) = (narrow * 100 / roller.width, wide * 100 / roller.width)
  profiles_fall_away(roller, near, far)
}

proof fn profiles_fall_away(roller: Roller, near: Int, far: Int) {
  require 33_000 <= near, near + 3_300 <= far <= whole
  claim roller.fullness(far) + 100 <= roller.fullness(near)

  prove (whole - far) * (whole - far) <= (whole - near) * (whole - near)
}

// The outline that the lathe leaves, in centimeters along the axle and away from it.
pub fn Roller.outline(self) -> List<(F64, F64)> {
  half = List.filled_by(21, i => {
    gap = @width * microns_per_cm * (i - 10) / 10
    (centimeters(gap) / 2.0, centimeters(@radius_at(gap.abs())))
  })

  half + half.reversed().map(((along, radius)) => (along, -radius))
}

// A radius of gyration in meters: how far from the axis a hoop of the same weight would have to be,
// to be as hard to spin. The proofs about speed and spin cover this range.
pub type Gyration = F64 where 0.1 <= it <= 1.0

// These are worked out by the build, which fails if one is out of range.
const gyrations: List<Gyration> = Roller.all.map(roller => Gyration(roller.sum_disks()))

pub fn Roller.gyration(self) -> Gyration { gyrations[Int(self)] }

// Finds the radius of gyration from a stack of thin disks.
fn Roller.sum_disks(self) -> F64 {
  disks = 100
  var mass = 0.0, inertia = 0.0
  for disk in 0..disks {
    radius = meters(@radius_at(@width * microns_per_cm * (2 * disk + 1) / (2 * disks)))
    mass += radius.powi(2)
    inertia += radius.powi(4) / 2.0
  }

  (inertia / mass).sqrt()
}
