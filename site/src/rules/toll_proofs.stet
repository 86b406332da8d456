// Proofs that the roller never stops with energy to spare. The laws say that it goes on whenever it
// can pay the toll, and these say how little that is.
import ./laws { is_held, knock, leads, most_motion, places, toll, turn }
import ./roller { Gyration }
import ./run { Run }
import ./seat { Seat, seat_at }
import ./units { meters }

// It starts if its center's first centimeter is 0.08 mm downhill, and never if that's level or up.
pub proof fn starts_just_if_it_can_go_downhill(run: Run, from: Seat, to: Seat) {
  require seat_at(run.course.rails, run.course.roller, 0) == from
  require seat_at(run.course.rails, run.course.roller, 1) == to
  claim if to.height <= from.height - 80 { run.ending() != :stuck and run.instants[1].mark == 1 }
  claim if to.height >= from.height { run.ending() == :stuck }

  now = run.instants[0]
  prove places(run.course, now)
  prove now.seat == from and now.energy() == from.height
  if to.height <= from.height - 80 {
    pays_from_rest(from, to, run.course.gyration)
    prove not is_held(run.course, now)
  }
}

// If it has more energy than the next centimeter's height and the most that it could lose there,
// that's where it goes next.
pub proof fn never_stops_with_energy_to_spare(run: Run, index: Int, from: Seat, to: Seat) {
  require 0 <= index < run.instants.size

  spec now = run.instants[index]

  require now.seat == from, seat_at(run.course.rails, run.course.roller, to.mark) == to
  require (now.leg == :outward and to.mark == now.mark + 1)
    or (now.leg == :returning and to.mark == now.mark - 1)
  require F64(now.energy() - to.height - 10) >= most_lost(now.motion, from, to, run.course.gyration)

  claim index + 1 < run.instants.size and run.instants[index + 1].mark == to.mark

  toll_is_small(now.motion, from, to, run.course.gyration)
  pays(
    toll(now.motion, from, to, run.course.gyration),
    now.energy() - to.height - 10,
    most_lost(now.motion, from, to, run.course.gyration),
  )
}

// The rest is arithmetic, which bounds each part of the toll in turn. Rubbing is worst on the
// thinnest tip of 6 cm, where 400 micrometers a radian comes to under 67 for a level centimeter,
// and under a 149th of any rise or fall. Rounding up the toll takes that 67 to 69. The wide ranges
// in the `require` lines, such as 3_000_000, only keep the floats' errors small.

proof fn pays_from_rest(from: Seat, to: Seat, gyration: Gyration) {
  require to.height <= from.height - 80
  claim toll(0, from, to, gyration) <= from.height - to.height - 10

  rubbing_is_light(from, to)
  knocks_are_light(from, to, gyration)
  a_drop_covers_it(
    400.0 * turn(from, to),
    (to.height - from.height).abs(),
    knock(from, to, gyration),
  )
}

proof fn a_drop_covers_it(rubbing: F64, drop: Int, part: F64) {
  require 80 <= drop <= 2_000_000, 0.0 <= rubbing <= 67.0 + F64(drop) / 149.0, -1e5 <= part <= 1.0

  spec cost = rubbing + F64(0) * (1.0 / 5000.0 + part)
  claim cost.ceil().to_int_clamped(low: 0) <= drop - 10
}

proof fn pays(cost: Int, spare: Int, most: F64) {
  require 0 <= cost, -3_000_000 <= spare <= 3_000_000, F64(cost) <= most <= F64(spare)
  claim cost <= spare
}

// In micrometers, that's 69, a 149th of the rise or fall, and a part of the motion. The part is a
// 5000th, and more only as the point of contact shifts around the axle.
spec fn most_lost(motion: Int, from: Seat, to: Seat, gyration: Gyration) -> F64 {
  69.0
    + F64((to.height - from.height).abs()) / 149.0
    + F64(motion) * (0.0002 + min(shift(from, to) / (gyration * gyration), 1.0))
}

// The square of how far the contact moves, as it's seen from the axle.
spec fn shift(from: Seat, to: Seat) -> F64 {
  (a, b) = (from.spoke(), to.spoke())
  (a.0 - b.0) * (a.0 - b.0) + (a.1 - b.1) * (a.1 - b.1)
}

proof fn toll_is_small(motion: Int, from: Seat, to: Seat, gyration: Gyration) {
  require 0 <= motion <= most_motion
  claim 0 <= toll(motion, from, to, gyration)
  claim F64(toll(motion, from, to, gyration)) <= most_lost(motion, from, to, gyration)

  rubbing_is_light(from, to)
  knocks_are_light(from, to, gyration)
  rounds_up(
    400.0 * turn(from, to),
    F64((to.height - from.height).abs()) / 149.0,
    F64(motion),
    knock(from, to, gyration),
    min(shift(from, to) / (gyration * gyration), 1.0),
  )
}

proof fn rounds_up(rubbing: F64, slope: F64, motion: F64, part: F64, most: F64) {
  require 0.0 <= slope <= 20_000.0,
    0.0 <= rubbing <= 67.0 + slope,
    0.0 <= motion <= F64(most_motion)
  require 0.0 <= most <= 1.0, -1e5 <= part <= most + 1.1e-7

  spec cost = rubbing + motion * (1.0 / 5000.0 + part)
  spec bound = 69.0 + slope + motion * (0.0002 + most)
  claim F64(cost.ceil().to_int_clamped(low: 0)) <= bound
}

proof fn rubbing_is_light(from: Seat, to: Seat) {
  claim 0.0 <= 400.0 * turn(from, to) <= 67.0 + F64((to.height - from.height).abs()) / 149.0

  rise = meters(to.height - from.height)
  prove (0.01 * 0.01 + rise * rise).sqrt() <= 0.01001 + rise.abs()
}

proof fn knocks_are_light(from: Seat, to: Seat, gyration: Gyration) {
  claim -1e5 <= knock(from, to, gyration) <= 1.0
  claim knock(from, to, gyration) <= shift(from, to) / (gyration * gyration) + 1e-7
  claim 0.0 <= shift(from, to) <= 3.0

  (a, b) = (from.spoke(), to.spoke())
  (r, s) = (meters(from.radius), meters(to.radius))
  inertia = gyration * gyration
  (before, after, carried) = (inertia + r * r, inertia + s * s, inertia + a.0 * b.0 + a.1 * b.1)
  prove a.0.abs() <= 0.751 and b.0.abs() <= 0.751
  prove 0.0 <= shift(from, to) <= 3.0
  prove (a.0 * a.0 + a.1 * a.1 - r * r).abs() <= 1e-14
    and (b.0 * b.0 + b.1 * b.1 - s * s).abs() <= 1e-14
  law_of_cosines(inertia, a.0, a.1, r, b.0, b.1, s)
  prove (before + after - 2.0 * carried - shift(from, to)).abs() <= 1e-13
  loss_is_under_shift(inertia, before, after, carried, shift(from, to))
}

proof fn law_of_cosines(inertia: F64, x: F64, y: F64, r: F64, u: F64, v: F64, s: F64) {
  require 0.0 <= inertia <= 1.1, x.abs() <= 1.0, y.abs() <= 1.0, u.abs() <= 1.0, v.abs() <= 1.0
  require r.abs() <= 1.0, (x * x + y * y - r * r).abs() <= 1e-14
  require s.abs() <= 1.0, (u * u + v * v - s * s).abs() <= 1e-14

  spec (before, after, carried) = (inertia + r * r, inertia + s * s, inertia + x * u + y * v)
  claim (before + after - 2.0 * carried - ((x - u) * (x - u) + (y - v) * (y - v))).abs() <= 1e-13
}

proof fn loss_is_under_shift(inertia: F64, before: F64, after: F64, carried: F64, moved: F64) {
  require 0.009 <= inertia <= 1.1, inertia <= before <= 2.0, inertia <= after <= 2.0
  require -3.0 <= carried <= 3.0,
    0.0 <= moved <= 3.0,
    (before + after - 2.0 * carried - moved).abs() <= 1e-13

  spec kept = max(carried, 0.0)
  claim 1.0 - kept * kept / (before * after) <= moved / inertia + 1e-7

  if carried > 0.0 {
    prove (before - after) * (before - after) >= 0.0
    prove before * after - carried * carried <= (before + after) / 2.0 * moved + 1e-12
  }
}
