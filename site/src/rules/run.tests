import ./instant { gravity }
import ./motion { water_level }
import ./rails { Height }
import ./samples { AnyRails, Wish, downhill, out_and_back, short_hole, uphill }
import ./shape { Shape }
import ./units { meters }

// The energy as a physicist would measure it from what's shown, in meters of height.
fn measured_energy(run: Run, now: Instant) -> F64 {
  rim = now.spin(run.course.gyration) * run.course.gyration
  meters(now.height) + (now.speed().powi(2) + rim.powi(2)) / (2.0 * gravity)
}

test "a double cone climbs spreading rails while its center sinks all the way" {
  run = Run(uphill, :cone)
  expect run.ending() == :arrived and run.furthest().mark == 700
  for i in 1..=700 { expect run.instants[i].height < run.instants[i - 1].height }

  // Its radius goes from 57.35 cm to 10.98, and the rails rise 28.
  expect run.first().height == 573_500
  expect (run.last().height - 389_750).abs() < 200
}

test "a log stays where it is on rails that a cone climbs" {
  expect Run(uphill, :log).ending() == :stuck
}

test "a cone stays where it is on rails that climb and don't spread" {
  expect Run(Rails([0, 4, 8, 12, 16, 20, 24, 28], [10; 8]), :cone).ending() == :stuck
}

// A slope of 1 in 100 gives 0.1 mm in each centimeter, and rolling resistance takes 0.014 of that.
test "the gentlest slope that can be set starts a log, and it coasts a long way on the level" {
  expect Run(Rails([0, -1, -2, -3, -4, -5, -6, -7], [100; 8]), :log).ending() == :arrived
  run = Run(Rails([0, -1, -1, -1, -1, -1, -1, -1], [100; 8]), :log)
  expect run.ending() == :fell_short and run.furthest().motion < 25 and run.furthest().mark > 600
}

test "a log rolls down a slope as the textbook says" {
  // It gains 2/3 g sin θ each second, which is 0.2614 m/s at 1 in 25. Rolling resistance takes 3.3%
  // of that, and the air takes 4.9% after 2.5 m.
  run = Run(downhill, :log)
  (from, to) = (run.instants[245], run.instants[255])
  gain = (to.speed() - from.speed()) / (to.seconds - from.seconds)
  expect gain.is_near(0.2614 * 0.967 * 0.951, 0.001)
  expect (to.seconds - from.seconds).is_near(0.1 / run.instants[250].speed(), 0.001)
  expect run.instants[700].angle.is_near(7.0056 / 0.3, 0.01)
}

test "wide rails trade travel for spin" {
  run = Run(uphill, :cone)
  (narrow, wide) = (run.instants[400], run.instants[700])
  expect wide.motion > narrow.motion and wide.speed() < narrow.speed()
  expect wide.spin(run.course.gyration) > 1.5 * narrow.spin(run.course.gyration)
}

test "a sharp dip knocks out the motion that the textbook says" {
  // A cylinder that's turned through θ keeps ((1 + 2 cos θ) / 3)² of its motion. Between two slopes
  // of 3 in 4, cos θ is 0.28, which leaves 0.2704. Then it climbs 7.5 mm.
  run = Run(Rails([75, 0, 75, 75, 75, 75, 75, 75], [100; 8]), :log)
  kept = F64(run.instants[101].motion + 7500) / F64(run.instants[100].motion)
  expect kept.is_near(0.2704, 0.001)
}

test "a roller that can't top a rise comes back once, and is chocked" {
  run = Run(out_and_back, :log)
  expect run.ending() == :fell_short and 250 < run.furthest().mark < 267
  expect run.last().motion == 0 and 0 < run.last().mark < 30
}

test "a roller that comes back unwinds, and is at the same angle at each place as on its way out" {
  run = Run(out_and_back, :log)
  homeward = run.instants.filter(now => now.leg != :outward)
  expect homeward.size > 200 and run.instants[250].angle > 8.0
  for now in homeward { expect now.angle.is_near(run.instants[now.mark].angle, 1e-9) }
}

test "a roller that drops through loses its travel, and spins on as it was until the brook" {
  run = Run(short_hole, :log)
  (held, dropped) = (run.instants[399], run.instants[400])
  expect held.speed() > 1.5 and dropped.speed() == 0.0

  // A third of a log's motion is spin.
  expect (dropped.motion - held.motion / 3).abs() <= 1
  spin = held.speed() / 0.3
  for now in run.instants[400..] {
    expect now.spin(run.course.gyration).is_near(if now == run.last() { 0.0 } else { spin }, 1e-4)
    expect (now.angle - held.angle).is_near(spin * (now.seconds - held.seconds), 1e-4)
  }
}

test "a roller drops into the brook through a hole that's one centimeter long" {
  run = Run(short_hole, :log)
  expect run.ending() == :dropped and run.last().mark == 400 and run.furthest().mark == 399

  // Its center falls from 0 to -90 cm, which takes 0.428 s.
  expect run.last().height == -900_000
  expect (run.seconds() - run.instants[400].seconds).is_near(0.428, 0.001)
}

// The log is already leaning on the steep rails past the fifth trestle, which turn it back at 3.99
// m.
test "a roller doesn't drop through a hole that it hasn't the energy to reach" {
  heights: [Height; 8] = [0, -10, -20, -20, -22, 80, 80, 80]
  whole = Run(Rails(heights, [10, 10, 10, 10, 180, 10, 10, 10]), :log)
  holed = Run(Rails(heights, [10, 10, 10, 10, 181, 10, 10, 10]), :log)
  expect whole.furthest().mark == 399 and whole.ending() == :fell_short
  expect holed.ending() == :fell_short and holed.last() == whole.last()
}

test "a roller drops at once if the first trestle is too wide" {
  run = Run(Rails([0; 8], [201, 10, 10, 10, 10, 10, 10, 10]), :cone)
  expect run.ending() == :dropped and run.last().mark == 0
}

test "any run rolls without slipping, in time, and never gains energy" (
  tried: AnyRails,
  roller: Roller,
) {
  set_time_limit(120s)
  expect_a_fair_run(tried.rails(), roller)
}

test "a roller of your own rolls without slipping, in time, and never gains energy" (
  tried: AnyRails,
  wish: Wish,
) {
  set_time_limit(120s)
  expect_a_fair_run(tried.rails(), :own(wish.shape()))
}

test "a log of your own runs just as the stock one does" {
  own = Run(out_and_back, :own(Shape { width: 180, radii: [30; 5] }))
  stock = Run(out_and_back, :log)
  expect own.instants.size == stock.instants.size and own.seconds().is_near(stock.seconds(), 1e-6)
}

fn expect_a_fair_run(rails: Rails, roller: Roller) {
  run = Run(rails, roller)
  for i in 1..run.instants.size {
    (before, now) = (run.instants[i - 1], run.instants[i])
    expect now.seconds > before.seconds and now.seconds.is_finite()
    expect measured_energy(run, now) <= measured_energy(run, before) + 1e-12
    seat = now.seat else continue
    expect now.speed().is_near(now.spin(run.course.gyration) * meters(seat.radius), 1e-9)
    expect now.height - roller.waist() * 10_000 > water_level * 10_000
    if now.mark == before.mark { continue }

    // The clock and the drawn angle agree with the speed and the radius, whichever way it goes.
    moved = 0.01.hypot(meters(now.height - before.height))
    radius = meters(seat.radius + (before.seat?.radius else 0)) / 2.0
    expect ((now.seconds - before.seconds) * (before.speed() + now.speed()) / 2.0).is_near(
      moved,
      1e-9,
    )
    expect ((now.angle - before.angle) * radius).is_near(moved * F64(now.mark - before.mark), 1e-5)
  }
}
