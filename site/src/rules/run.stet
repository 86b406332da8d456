// A whole run, which is worked out at once and then played back.
import ./instant { Instant, gravity, speed_and_spin_hold_the_motion }
import ./laws { follows, is_over, leads, places }
import ./motion { Course }
import ./rails { Rails }
import ./roller {
  Roller, a_centimeter_wider_meets_a_thinner_part, wider_rails_never_meet_a_fatter_part,
}
import ./seat { cuts_into, higher_is_clear_too }
import ./units { Mark, lane_length, meters, microns_per_cm }

// Other files can't make or change a Run, so every run that's shown keeps these claims.
pub type Run { pub readonly course: Course, pub readonly instants: List<Instant> }
  claim @instants.size > 0 and @instants[0].mark == 0 and @instants[0].motion == 0
  claim every now in @instants { places(@course, now) }
  claim every i in 1..@instants.size { follows(@instants[i - 1], @instants[i]) }
  claim every i in 1..@instants.size { leads(@course, @instants[i - 1], @instants[i]) }
  claim is_over(@course, @instants[@instants.size - 1])
  claim @instants[0].leg == :outward and @instants[0].seconds == 0.0
  // However it ends, the roller is at rest, so no gauge shows a still one as moving.
  claim @instants[@instants.size - 1].motion == 0

pub fn Run.new(rails: Rails, roller: Roller) -> Run {
  claim result.course.rails == rails and result.course.roller == roller
  claim terminates

  course = Course(rails, roller)
  var instants: List<Instant> = [course.release()]
  while course.after(instants[instants.size - 1]) is some(next) {
    decreases laws.steps_left(instants[instants.size - 1])

    instants.push(next)
  }

  Run { course, instants }
}

pub fn Run.first(self) -> Instant { @instants[0] }
pub fn Run.last(self) -> Instant { @instants[@instants.size - 1] }
pub fn Run.seconds(self) -> F64 { @last().seconds }

// The first instant at which it's furthest up the lane while it's still on the rails.
pub fn Run.furthest(self) -> Instant {
  claim any now in @instants { identical(now, result) }
  claim every now in @instants { now.seat is none or now.mark <= result.mark }

  var furthest = @first()
  for now in @instants {
    if now.seat is not none and now.mark > furthest.mark { furthest = now }
  }

  furthest
}

// The first instant at which it's on the highest rails that it reaches.
pub fn Run.summit(self) -> Instant {
  claim any now in @instants { identical(now, result) }
  claim every now in @instants {
    now.seat is none or @course.rails.height_at(now.mark) <= @course.rails.height_at(result.mark)
  }

  rails = @course.rails
  var summit = @first()
  for now in @instants {
    if now.seat is not none and rails.height_at(now.mark) > rails.height_at(summit.mark) {
      summit = now
    }
  }

  summit
}

// How far the roller has seemed to climb by this instant, and how far its center has really sunk.
// Both are in micrometers.
pub fn Run.climb(self, now: Instant) -> Int {
  @course.rails.height_at(now.mark) - @course.rails.height_at(0)
}

pub fn Run.descent(self, now: Instant) -> Int { @first().height - now.height }

pub type Ending = arrived | dropped | stuck | fell_short

pub fn Run.ending(self) -> Ending {
  claim (result == :dropped) == any now in @instants { now.seat is none }
  claim (result == :dropped)
    == (@course.rails.gap_at(@last().mark) > @course.roller.width() * microns_per_cm)
  claim (result == :arrived) == any now in @instants { now.mark == 700 and now.seat is not none }
  claim (result == :stuck) == every now in @instants { now.mark == 0 and now.seat is not none }

  last = @last()
  if last.seat is none { return :dropped }
  if last.mark == lane_length { return :arrived }
  if @instants.size == 1 { :stuck } else { :fell_short }
}

pub proof fn energy_only_falls(run: Run, earlier: Int, later: Int) {
  require 0 <= earlier <= later < run.instants.size
  claim run.instants[later].energy() <= run.instants[earlier].energy()

  if earlier < later { energy_only_falls(run, earlier, later - 1) }
}

// However high the rails go, the center never gets above where it was let go.
pub proof fn center_never_climbs(run: Run, index: Int) {
  require 0 <= index < run.instants.size
  claim run.instants[index].energy() <= run.first().energy()
  claim run.instants[index].height <= run.first().height

  energy_only_falls(run, 0, index)
}

pub proof fn time_never_runs_back(run: Run, earlier: Int, later: Int) {
  require 0 <= earlier <= later < run.instants.size
  claim run.instants[earlier].seconds <= run.instants[later].seconds

  if earlier < later { time_never_runs_back(run, earlier, later - 1) }
}

// No run gets past a place where the rails are too far apart.
pub proof fn never_crosses_a_hole(run: Run, hole: Mark, index: Int) {
  require 0 <= index < run.instants.size
  require run.course.rails.gap_at(hole) > run.course.roller.width() * microns_per_cm
  claim run.instants[index].mark <= hole

  if index > 0 { never_crosses_a_hole(run, hole, index - 1) }
}

// Wherever it rolls to, even into a hole, it had the energy to get over every point of the rails.
pub proof fn never_rolls_where_it_cannot_climb(run: Run, index: Int, point: Mark) {
  require 1 <= index < run.instants.size

  spec (before, after) = (run.instants[index - 1], run.instants[index])
  claim before.seat is none
    or not cuts_into(run.course.rails, run.course.roller, after.mark, before.energy(), point)

  (from, to) = (run.instants[index - 1], run.instants[index])
  if from.seat is none { return }
  prove places(run.course, from) and places(run.course, to)
  prove leads(run.course, from, to) and follows(from, to)
  if to.seat is some(seat) {
    prove seat.height <= from.energy()
    higher_is_clear_too(
      run.course.rails,
      run.course.roller,
      to.mark,
      seat.height,
      from.energy(),
      point,
    )
  }
}

// The speed and spin that are shown have the energy that's counted, and go with the rolling radius
// of that instant's own seat, to within a hundredth of a millimeter a second.
pub proof fn rolls_without_slipping(run: Run, index: Int) {
  require 0 <= index < run.instants.size

  spec now = run.instants[index]
  spec gyration = run.course.roller.gyration()
  spec (speed, spin) = (now.speed(), now.spin(gyration))
  spec rim = spin * gyration
  claim ((speed * speed + rim * rim) / (2.0 * gravity) - meters(now.motion)).abs() <= 1e-9
  claim if now.seat is some(seat) { (speed - spin * meters(seat.radius)).abs() <= 1e-5 }

  speed_and_spin_hold_the_motion(now, gyration)
  if now.seat is some(seat) { laws.that_share_never_slips(now, seat.radius, gyration) }
}

// Take two instants at which one roller is moving, in the same run or in two. Where it touches
// wider rails, no less of its motion is spin. If they're a centimeter wider, more is, unless the
// narrower ones met a flat stretch, as they always do on the log.
pub proof fn wide_gaps_trade_travel_for_spin(
  one: Course,
  narrow: Instant,
  other: Course,
  wide: Instant,
) {
  require one.roller == other.roller, places(one, narrow), places(other, wide)
  require narrow.motion > 0, wide.motion > 0
  claim if narrow.seat is some(fat) and wide.seat is some(thin) {
    wider = other.rails.gap_at(thin.contact) - one.rails.gap_at(fat.contact)
    (wider < 0 or wide.spin_share >= narrow.spin_share)
      and (wider < 10_000
        or one.roller.is_flat_at(one.rails.gap_at(fat.contact))
        or wide.spin_share > narrow.spin_share)
  }

  (some(fat), some(thin)) = (narrow.seat, wide.seat) else return
  (near, far) = (one.rails.gap_at(fat.contact), other.rails.gap_at(thin.contact))
  if near <= far { wider_rails_never_meet_a_fatter_part(one.roller, near, far) }
  if near + 10_000 <= far and not one.roller.is_flat_at(near) {
    a_centimeter_wider_meets_a_thinner_part(one.roller, near, far)
  }

  if thin.radius < fat.radius {
    laws.a_thinner_part_spins_more(thin.radius, fat.radius, one.gyration)
  }
}
