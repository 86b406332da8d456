// The roller at one instant of a run, and its energy.
//
// Energy is counted as the height that it could lift the roller through, in micrometers. That way
// the roller's weight drops out, and its height is its potential energy.
import math { tau }
import ./seat { Seat }
import ./units { Mark, meters }

pub const gravity = 9.81

// The roller goes out, may come back once, and is chocked when it next stops.
pub type Leg = outward | returning | over

pub type Share = F64 where 0.0 <= it <= 1.0

pub data Instant {
  mark: Mark,
  height: Int,              // This is the height of the center, in micrometers.
  seat: Seat?,              // This is none once the roller has dropped through.
  motion: Int = 0,          // This is the kinetic energy, of travel and spin together.
  spin_share: Share = 0.0,  // This much of the motion is spin.
  leg: Leg = :outward,
  seconds: F64 = 0.0,
  angle: F64 = 0.0,  // This is how far it has turned, in radians.
}

pub fn Instant.energy(self) -> Int { @height + @motion }

// The center's speed, in meters a second.
pub fn Instant.speed(self) -> F64 {
  (2.0 * gravity * meters(@motion) * (1.0 - @spin_share)).sqrt()
}

// How fast it turns, in radians a second.
pub fn Instant.spin(self, gyration: F64) -> F64 {
  (2.0 * gravity * meters(@motion) * @spin_share).sqrt() / gyration
}

pub fn turns_a_minute(spin: F64) -> F64 { spin * 60.0 / tau }

// The speed and the spin that are shown have the energy that's counted, to within a nanometer.
pub proof fn speed_and_spin_hold_the_motion(instant: Instant, gyration: F64) {
  require 0 <= instant.motion <= 10_000_000, 0.1 <= gyration <= 1.0

  spec (speed, rim) = (instant.speed(), instant.spin(gyration) * gyration)
  claim ((speed * speed + rim * rim) / (2.0 * gravity) - meters(instant.motion)).abs() <= 1e-9
}
