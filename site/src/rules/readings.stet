// The figures that are shown for an instant of a run.
import ./instant { Instant, turns_a_minute }
import ./run { Run }
import ./units { centimeters }

// Where the roller's energy has gone, as parts of all that it has to spend in this run. That's the
// drop from where it's let go to the lowest place that it comes to.
pub data Budget { height: F64, travel: F64, spin: F64, lost: F64 }

pub fn budget(run: Run, now: Instant) -> Budget {
  lowest = run.instants.map(instant => instant.height).min() else now.height
  total = F64(run.first().energy() - lowest)
  if total == 0.0 {
    return Budget { height: 1.0, travel: 0.0, spin: 0.0, lost: 0.0 }
  }

  Budget {
    height: F64(now.height - lowest) / total,
    travel: F64(now.motion) * (1.0 - now.spin_share) / total,
    spin: F64(now.motion) * now.spin_share / total,
    lost: F64(run.first().energy() - now.energy()) / total,
  }
}

pub fn length_text(microns: Int) -> Text { "{centimeters(microns).to_fixed(1)} cm" }

// A change of height, in words.
pub fn rise_text(microns: Int) -> Text {
  if microns.abs() < 500 { return "level" }
  "{if microns > 0 { "up" } else { "down" }} {length_text(microns.abs())}"
}

// A climb is rounded down, so that one that misses Lofty never looks as if it met it.
pub fn climb_text(run: Run, now: Instant) -> Text { rise_text(run.climb(now) / 1000 * 1000) }

pub fn speed_text(now: Instant) -> Text { "{(now.speed() * 100.0).floor()} cm/s" }

pub fn spin_text(run: Run, now: Instant) -> Text {
  "{turns_a_minute(now.spin(run.course.gyration)).floor()} rpm"
}
