// Facts about rounding, which the proofs of the steps rely on.
part of motion

// Some of the motion is always travel. On the rails, spin has most on the thinnest tip of 0.06 m
// with the largest gyration of 1, where its share is 1 / (1 + 0.06²) = 0.99641. In a fall, the last
// centimeter of at most 270 is travel, which leaves it 269 / 270 = 0.99630.
const most_spin_share = 0.9965

// If the roller is traveling by the end of a step, the step takes some time, and not for ever.
proof fn takes_time(now: Instant, next: Instant, distance: F64) {
  require 0 <= now.motion <= laws.most_motion, 10 <= next.motion <= laws.most_motion
  require next.spin_share <= most_spin_share, 0.009 <= distance <= 2.0
  claim 0.001 <= 2.0 * distance / (now.speed() + next.speed()) <= 1e4

  prove 0.0 <= now.speed() <= 8.0 and 0.0005 <= next.speed() <= 8.0
}

proof fn spins_on(now: Instant, gyration: Gyration, seconds: F64) {
  require 0 <= now.motion <= laws.most_motion, not now.angle.is_nan(), 0.0 <= seconds <= 1e4
  claim now.angle + now.spin(gyration) * seconds >= now.angle
  claim not (now.angle + now.spin(gyration) * seconds).is_nan()

  prove 0.0 <= now.spin(gyration) <= 80.0

  adds_up(now.angle, now.spin(gyration) * seconds)
}

proof fn adds_up(angle: F64, turn: F64) {
  require not angle.is_nan(), turn.abs() <= 1e6
  claim not (angle + turn).is_nan()
  claim if turn >= 0.0 { angle + turn >= angle } else { angle + turn <= angle }
}

proof fn rounds_down(motion: Int, share: Share) {
  require 0 <= motion <= laws.most_motion

  spec exact = F64(motion) * share
  claim (F64(exact.to_int_clamped(0, motion)) * 1.0 - exact).abs() <= 1.001

  prove 0.0 <= exact <= F64(motion)
}

proof fn leaves_some_travel(radius: Int, gyration: Gyration) {
  require 60_000 <= radius <= 750_000
  claim rolling_spin_share(radius, gyration) <= most_spin_share
}
