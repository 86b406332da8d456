// What every run has to obey. Nothing here runs: motion.stet is proved to keep these laws. They
// give their own figures and formulas, so that a slip there can't change them too.
import ./instant { Instant }
import ./motion { Course }
import ./roller { Gyration }
import ./seat { seat_at }
import ./units { meters }

// The roller is at the height that the rails give it, and rolls on its seat's radius. Or else
// they're too far apart to hold it.
pub spec fn places(course: Course, now: Instant) -> Bool {
  is_on_its_seat = if now.seat is some(seat) {
    now.height == seat.height
      and (now.motion == 0 or now.spin_share == spin_share_on(seat.radius, course.gyration))
  } else {
    true
  }

  now.seat == seat_at(course.rails, course.roller, now.mark)
    and is_on_its_seat
    and now.motion >= 0
    and now.height >= -1_100_000
    and now.energy() <= 1_600_000
}

// What's true of every step. The energy doesn't rise, no centimeter is skipped, and a roller that
// has dropped through only goes down.
pub spec fn follows(before: Instant, after: Instant) -> Bool {
  after.energy() <= before.energy()
    and before.mark - 1 <= after.mark <= before.mark + 1
    and (before.seat is not none or (after.mark == before.mark and after.height < before.height))
}

// The part of the motion that's spin, on a rolling radius of this many micrometers.
pub spec fn spin_share_on(radius: Int, gyration: Gyration) -> F64 {
  gyration * gyration / (gyration * gyration + meters(radius) * meters(radius))
}

// That's the share at which the speed is the spin times the radius.
pub proof fn that_share_never_slips(now: Instant, radius: Int, gyration: Gyration) {
  require 0 <= now.motion <= 2_700_000, 60_000 <= radius <= 750_000
  require now.motion == 0 or now.spin_share == spin_share_on(radius, gyration)
  claim (now.speed() - now.spin(gyration) * meters(radius)).abs() <= 1e-5

  (speed, rim) = (now.speed(), now.spin(gyration) * meters(radius))
  prove (speed * speed - rim * rim).abs() <= 1e-11
  near_squares_have_near_roots(speed, rim)
}

proof fn near_squares_have_near_roots(a: F64, b: F64) {
  require 0.0 <= a <= 60.0, 0.0 <= b <= 60.0, (a * a - b * b).abs() <= 1e-11
  claim (a - b).abs() <= 1e-5

  prove (a - b).abs() * (a + b) <= 2e-11
}

pub proof fn a_thinner_part_spins_more(thin: Int, fat: Int, gyration: Gyration) {
  require 60_000 <= thin < fat <= 750_000
  claim spin_share_on(thin, gyration) > spin_share_on(fat, gyration)
}
