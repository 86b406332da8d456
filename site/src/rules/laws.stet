// What every run has to obey. Nothing here runs: motion.stet is proved to keep these laws. They
// give their own figures and formulas, so that a slip there can't change them too.
import ./instant { Instant, Leg }
import ./motion { Course }
import ./roller { Gyration }
import ./seat { Seat, cuts_into, seat_at }
import ./units { meters }

// A roller is let go no higher than the fattest waist on the highest rails, which is 75 + 80 cm,
// and stays above the brook at -105. These are those bounds in micrometers, each widened by 5 cm.
const most_energy = 1_600_000
const lowest_center = -1_100_000

// This is all of that fall, turned into motion. That's a speed of under 8 m a second, or a spin of
// under 80 radians.
pub const most_motion = most_energy - lowest_center

// The roller is at the height that the rails give it, and rolls on its seat's radius. Or else
// they're too far apart to hold it, and if it has got to the brook, it lies still.
pub spec fn places(course: Course, now: Instant) -> Bool {
  is_on_its_seat = if now.seat is some(seat) {
    now.height == seat.height
      and (now.motion == 0 or now.leg != :over)
      and (now.motion == 0 or now.spin_share == spin_share_on(seat.radius, course.gyration))
  } else {
    true
  }

  now.seat == seat_at(course.rails, course.roller, now.mark)
    and is_on_its_seat
    and (now.motion == 0 or not is_afloat(course, now))
    and now.motion >= 0
    and now.height >= lowest_center
    and now.energy() <= most_energy
    and now.seconds >= 0.0
    and not now.angle.is_nan()
}

// What's true of every step. The energy doesn't rise, no centimeter is skipped, and a roller that
// has dropped through only goes down.
pub spec fn follows(before: Instant, after: Instant) -> Bool {
  after.energy() <= before.energy()
    and after.seconds >= before.seconds
    and before.mark - 1 <= after.mark <= before.mark + 1
    and (before.seat is not none or (after.mark == before.mark and after.height < before.height))
}

// Which step comes next, and what it does.
pub spec fn leads(course: Course, before: Instant, after: Instant) -> Bool {
  from = before.seat else return falls(course, before, after)
  if is_held(course, before) { return stops(before, after) }

  after.mark == mark_ahead(before)
    and after.leg == before.leg
    and (if after.seat is some(to) {
      rolls(course, before, from, to, after)
    } else {
      slips(before, after)
    })
}

// A run goes on until the roller is at rest, and is in the brook or held on the rails.
pub spec fn is_over(course: Course, now: Instant) -> Bool {
  now.motion == 0 and (if now.seat is none { is_afloat(course, now) } else { is_held(course, now) })
}

spec fn is_afloat(course: Course, now: Instant) -> Bool {
  now.height <= (-105 + course.roller.waist() / 2) * 10_000
}

// The roller is chocked, or at an end of the lane, or the next centimeter would leave it less than
// 10 micrometers of motion. If that centimeter is over a hole, it's held just by rails that it
// hasn't the energy to clear.
pub spec fn is_held(course: Course, now: Instant) -> Bool {
  from = now.seat else return false
  if now.leg == :over or not 0 <= mark_ahead(now) <= 700 { return true }
  to = seat_at(course.rails, course.roller, mark_ahead(now)) else return any point in 0..=700 {
    cuts_into(course.rails, course.roller, mark_ahead(now), now.energy(), point)
  }

  now.energy() - to.height - toll(now.motion, from, to, course.gyration) < 10
}

// Every step makes this smaller, which is why every run ends. A roller on the rails has up to 701
// marks to go each way, and after those it may still have any fall.
pub spec fn steps_left(now: Instant) -> Int {
  if now.seat is none { return now.height - lowest_center }
  most_motion + 1 + match now.leg {
    :outward => 2 * 701 - now.mark
    :returning => now.mark + 1
    :over => 0
  }
}

spec fn mark_ahead(now: Instant) -> Int {
  if now.leg == :outward { now.mark + 1 } else { now.mark - 1 }
}

// It pays the toll and no more, and turns forward as it goes out and backward as it comes home.
pub spec fn rolls(course: Course, before: Instant, from: Seat, to: Seat, after: Instant) -> Bool {
  after.energy() == before.energy() - toll(before.motion, from, to, course.gyration)
    and after.motion >= 10
    and after.angle == before.angle + turn(from, to) * F64(to.mark - from.mark)
    and (if after.mark > before.mark {
      after.angle >= before.angle
    } else {
      after.angle <= before.angle
    })
}

// It loses all of its travel, and keeps just the spin that it had, to a micrometer.
pub spec fn slips(before: Instant, after: Instant) -> Bool {
  after.height == before.height
    and after.spin_share == 1.0
    and (spin_energy(after) - spin_energy(before)).abs() <= 1.001
    and after.angle >= before.angle
}

// The centimeter that it falls becomes travel, and none of it spin. The brook takes all of both.
pub spec fn falls(course: Course, before: Instant, after: Instant) -> Bool {
  after.height == before.height - 10_000
    and after.angle >= before.angle
    and (if is_afloat(course, after) {
      after.motion == 0
    } else {
      after.energy() == before.energy() and (spin_energy(after) - spin_energy(before)).abs() <= 1e-6
    })
}

// It stops where it is. It may then come back, if it was going out and hasn't got to the top.
spec fn stops(before: Instant, after: Instant) -> Bool {
  before.motion > 0
    and after.motion == 0
    and after.mark == before.mark
    and after.angle == before.angle
    and after.leg
      == (if before.leg == :outward and before.mark < 700 { Leg.returning } else { Leg.over })
}

spec fn spin_energy(now: Instant) -> F64 { F64(now.motion) * now.spin_share }

// The energy that a centimeter costs, rounded up: 400 micrometers for each radian, a 5000th of the
// motion for the air, and the part of it that's knocked out.
pub spec fn toll(motion: Int, from: Seat, to: Seat, gyration: Gyration) -> Int {
  cost = 400.0 * turn(from, to) + F64(motion) * (1.0 / 5000.0 + knock(from, to, gyration))
  cost.ceil().to_int_clamped(low: 0)
}

// The radians that it turns through, which is how far its center goes over its mean radius.
pub spec fn turn(from: Seat, to: Seat) -> F64 {
  rise = meters(to.height - from.height)
  (0.01 * 0.01 + rise * rise).sqrt() / meters((from.radius + to.radius) / 2)
}

// The part of the motion that's lost if the angular momentum about the new contact is kept.
pub spec fn knock(from: Seat, to: Seat, gyration: Gyration) -> F64 {
  (a, b) = (from.spoke(), to.spoke())
  (r, s) = (meters(from.radius), meters(to.radius))
  inertia = gyration * gyration
  kept = max(inertia + a.0 * b.0 + a.1 * b.1, 0.0)
  1.0 - kept * kept / ((inertia + r * r) * (inertia + s * s))
}

// The part of the motion that's spin, on a rolling radius of this many micrometers.
pub spec fn spin_share_on(radius: Int, gyration: Gyration) -> F64 {
  gyration * gyration / (gyration * gyration + meters(radius) * meters(radius))
}

// That's the share at which the speed is the spin times the radius.
pub proof fn that_share_never_slips(now: Instant, radius: Int, gyration: Gyration) {
  require 0 <= now.motion <= most_motion, 60_000 <= radius <= 750_000
  require now.motion == 0 or now.spin_share == spin_share_on(radius, gyration)
  claim (now.speed() - now.spin(gyration) * meters(radius)).abs() <= 1e-5

  (speed, rim) = (now.speed(), now.spin(gyration) * meters(radius))
  prove (speed * speed - rim * rim).abs() <= 1e-11
  near_squares_have_near_roots(speed, rim)
}

proof fn near_squares_have_near_roots(a: F64, b: F64) {
  require 0.0 <= a <= 60.0, 0.0 <= b <= 60.0, (a * a - b * b).abs() <= 1e-11
  claim (a - b).abs() <= 1e-5

  prove (a - b).abs() * (a + b) <= 2e-11
}

pub proof fn a_thinner_part_spins_more(thin: Int, fat: Int, gyration: Gyration) {
  require 60_000 <= thin < fat <= 750_000
  claim spin_share_on(thin, gyration) > spin_share_on(fat, gyration)
}
