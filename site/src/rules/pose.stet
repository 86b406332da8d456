// Where to draw the roller at any time in a run, between one instant and the next.
import ./instant { Instant }
import ./run { Run }
import ./units { meters }

// `x` and `y` are the center's place in meters. `now` is the latest instant that has come, and
// `index` is its number.
pub data Pose { x: F64, y: F64, angle: F64, now: Instant, index: Int }

pub fn pose_at(run: Run, seconds: F64) -> Pose {
  index = max(run.instants.partition_point(instant => instant.seconds <= seconds) - 1, 0)
  now = run.instants[index]
  next = run.instants.get(index + 1) else now
  part = if next.seconds > now.seconds {
    (seconds - now.seconds) / (next.seconds - now.seconds)
  } else {
    0.0
  }

  Pose {
    x: mix(F64(now.mark), F64(next.mark), part) / 100.0,
    y: mix(meters(now.height), meters(next.height), part),
    angle: mix(now.angle, next.angle, part),
    now,
    index,
  }
}

pub fn mix(from: F64, to: F64, part: F64) -> F64 { from + (to - from) * part }
