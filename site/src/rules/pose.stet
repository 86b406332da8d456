// Where to draw the roller at any time in a run, between one instant and the next.
import ./instant { Instant }
import ./run { Run, time_never_runs_back }
import ./units { meters }

// `x` and `y` are the center's place in meters. `now` is the latest instant that has come, and
// `index` is its number.
pub data Pose { x: F64, y: F64, angle: F64, now: Instant, index: Int }

pub fn pose_at(run: Run, seconds: F64) -> Pose {
  claim 0 <= result.index < run.instants.size and identical(result.now, run.instants[result.index])

  index = max(run.instants.partition_point(instant => instant.seconds <= seconds) - 1, 0)
  now = run.instants[index]
  next = run.instants.get(index + 1) else now
  part = if next.seconds > now.seconds {
    (seconds - now.seconds) / (next.seconds - now.seconds)
  } else {
    0.0
  }

  Pose {
    x: mix(F64(now.mark), F64(next.mark), part) / 100.0,
    y: mix(meters(now.height), meters(next.height), part),
    angle: mix(now.angle, next.angle, part),
    now,
    index,
  }
}

// The roller is drawn as having got to just those instants whose time has come. So a post lights as
// the roller is seen to reach it, and the gauges read that same instant.
pub proof fn shows_the_latest_instant(run: Run, seconds: F64, index: Int) {
  require 0 <= index < run.instants.size, seconds >= 0.0
  claim (index <= pose_at(run, seconds).index) == (run.instants[index].seconds <= seconds)

  shown = pose_at(run, seconds).index
  if index <= shown {
    time_never_runs_back(run, index, shown)
  } else {
    time_never_runs_back(run, shown + 1, index)
  }
}

pub fn mix(from: F64, to: F64, part: F64) -> F64 { from + (to - from) * part }
