// How the roller gets from one instant to the next. It moves a centimeter at a time, however long
// that takes, so there's no gap or post that it can jump over.
import ./instant { Instant, Leg, Share }
import ./laws { follows, is_over, leads, places }
import ./rails { Rails }
import ./roller { Gyration, Roller }
import ./seat { Seat, clears, seat_at }
import ./units { Mark, lane_length, meters, microns_per_cm }

part motion_proofs

// The brook under the rails is this many centimeters from the foot of the hill, which is low enough
// to clear the waist of any roller.
pub const water_level = -105

// Rolling resistance takes this much energy for each radian, so it's hardest on a small radius.
const resistance = 400.0

// The air takes one part in this many of the motion, in each centimeter.
const drag = 5000

// With less motion than this, the roller sticks.
const least_motion = 10

const seconds_to_stop = 0.3

pub type Course {
  pub readonly rails: Rails,
  pub readonly roller: Roller,
  pub readonly gyration: Gyration,
}
  claim @gyration == @roller.gyration()

pub fn Course.new(rails: Rails, roller: Roller) -> Course {
  claim result.rails == rails and result.roller == roller

  Course { rails, roller, gyration: roller.gyration() }
}

// The roller at rest at the foot of the lane.
pub fn Course.release(self) -> Instant {
  claim places(self, result) and result.mark == 0 and result.motion == 0
  claim result.leg == :outward and result.seconds == 0.0

  seat = seat_at(@rails, @roller, 0)
  height = seat?.height else (@rails.height_at(0) + @roller.tip() * microns_per_cm)
  Instant { mark: 0, height, seat }
}

// Returns none when the run is over.
pub fn Course.after(self, now: Instant) -> Instant? {
  proved require places(self, now)
  claim if result is some(next) { places(self, next) and follows(now, next) }
  claim if result is some(next) { leads(self, now, next) }
  claim (result is none) == is_over(self, now)
  claim if result is some(next) { 0 <= laws.steps_left(next) < laws.steps_left(now) }
  claim if now.seat is none { (result is none) == @is_afloat(now) }

  seat = now.seat else return if @is_afloat(now) { none } else { @fall(now) }
  if @move_on(now, seat) is some(next) { return next }
  if now.motion > 0 { stop(now) } else { none }
}

pub fn Course.is_afloat(self, now: Instant) -> Bool {
  now.height <= (water_level + @roller.waist() / 2) * microns_per_cm
}

// Returns none if the roller can't reach the next mark.
fn Course.move_on(self, now: Instant, seat: Seat) -> Instant? {
  proved require places(self, now), now.seat == seat

  mark = try Mark.of(now.mark + (try direction(now.leg)))
  if seat_at(@rails, @roller, mark) is some(next_seat) { return @roll(now, seat, next_seat) }

  // The rails past a short hole can be in its way.
  if clears(@rails, @roller, mark, now.energy()) { @slip_through(now, mark) } else { none }
}

table direction(leg: Leg) -> Int? {
  :outward   => 1
  :returning => -1
  :over      => none
}

// The roller gains as motion what it loses in height, less what's rubbed or knocked out of it.
fn Course.roll(self, now: Instant, from: Seat, to: Seat) -> Instant? {
  proved require places(self, now), now.seat == from, now.leg != :over
  proved require seat_at(@rails, @roller, to.mark) == to, (to.mark - now.mark).abs() == 1
  claim (result is none)
    == (now.energy() - to.height - laws.toll(now.motion, from, to, @gyration) < 10)
  claim if result is some(next) { places(self, next) and follows(now, next) }
  claim if result is some(next) {
    next.seat == to
      and next.mark == to.mark
      and next.leg == now.leg
      and laws.rolls(self, now, from, to, next)
  }

  rise = meters(to.height - from.height)
  distance = (0.01 * 0.01 + rise * rise).sqrt()
  turn = distance / meters((from.radius + to.radius) / 2)
  loss = resistance * turn + F64(now.motion) * (1.0 / F64(drag) + jolt(from, to, @gyration))
  motion = now.energy() - to.height - loss.ceil().to_int_clamped(low: 0)
  if motion < least_motion { return none }

  spin_share = rolling_spin_share(to.radius, @gyration)
  var next = Instant { ..now, mark: to.mark, height: to.height, seat: to, motion, spin_share }
  seconds = 2.0 * distance / (now.speed() + next.speed())
  prove 0.009 <= distance <= 2.0 and 0.01 <= turn <= 40.0
  proof leaves_some_travel(to.radius, @gyration)
  proof takes_time(now, next, distance)
  proof adds_up(now.angle, turn * F64(to.mark - from.mark))
  next.seconds += seconds
  next.angle += turn * F64(to.mark - from.mark)
  next
}

// Without slipping, the speed is the spin times the radius. So the smaller the radius, the more of
// the motion is spin.
fn rolling_spin_share(radius: Int, gyration: F64) -> Share {
  gyration.powi(2) / (gyration.powi(2) + meters(radius).powi(2))
}

// The part of the motion that's lost when the contact moves. The roller keeps its angular momentum
// about the new point, which costs next to nothing on a smooth stretch, and a lot in a sharp dip.
fn jolt(from: Seat, to: Seat, gyration: F64) -> F64 {
  (old_radius, new_radius) = (meters(from.radius), meters(to.radius))
  ((old_ahead, old_below), (new_ahead, new_below)) = (from.spoke(), to.spoke())
  inertia = gyration.powi(2)
  carried = max(inertia + old_ahead * new_ahead + old_below * new_below, 0.0)
  1.0 - carried.powi(2) / ((inertia + old_radius.powi(2)) * (inertia + new_radius.powi(2)))
}

// The tips scrape off the rails, which stops the roller's travel and leaves its spin.
fn Course.slip_through(self, now: Instant, mark: Mark) -> Instant {
  proved require places(self, now), now.seat is not none
  proved require seat_at(@rails, @roller, mark) is none, (mark - now.mark).abs() == 1
  claim places(self, result) and follows(now, result)
  claim result.mark == mark and result.leg == now.leg and laws.slips(now, result)

  motion = (F64(now.motion) * now.spin_share).to_int_clamped(0, now.motion)
  var next = Instant { ..now, mark, seat: none, motion, spin_share: 1.0 }
  seconds = 0.01 / max(now.speed(), 0.05)
  prove 0.0 <= now.speed() <= 8.0
  proof spins_on(now, @gyration, seconds)
  proof rounds_down(now.motion, now.spin_share)
  next.seconds += seconds
  next.angle += now.spin(@gyration) * seconds
  next
}

// The roller falls a centimeter, and spins on as it was, until the brook stops it.
fn Course.fall(self, now: Instant) -> Instant {
  proved require places(self, now), now.seat is none, not @is_afloat(now)
  claim places(self, result) and follows(now, result)
  claim laws.falls(self, now, result)

  motion = now.motion + microns_per_cm
  spin_share = F64(now.motion) * now.spin_share / F64(motion)
  var next = Instant { ..now, height: now.height - microns_per_cm, motion, spin_share }
  seconds = 2.0 * 0.01 / (now.speed() + next.speed())
  prove spin_share <= most_spin_share
  proof takes_time(now, next, 0.01)
  proof spins_on(now, @gyration, seconds)
  next.seconds += seconds
  next.angle += now.spin(@gyration) * seconds
  if @is_afloat(next) { next.motion = 0 }
  next
}

// The roller comes to rest against a rise, or against the bale at the top of the lane.
fn stop(now: Instant) -> Instant {
  leg = if now.leg == :outward and now.mark < lane_length { Leg.returning } else { Leg.over }
  Instant { ..now, motion: 0, leg, seconds: now.seconds + seconds_to_stop }
}
