import ./pose { pose_at }
import ./rails { Rails }
import ./roller { Roller }
import ./samples { AnyRails, downhill }

expect rise_text(123_400) == "up 12.3 cm"
  and rise_text(-600) == "down 0.1 cm"
  and rise_text(-400) == "level"

test "a log that has made 10 of its 28 cm has two thirds of its motion in travel" {
  run = Run(downhill, :log)
  now = run.instants[250]
  parts = budget(run, now)
  expect parts.height.is_near(18.0 / 28.0, 0.002) and parts.lost.is_near(0.57 / 28.0, 0.002)
  expect parts.travel.is_near(6.27 / 28.0, 0.002) and parts.spin.is_near(3.135 / 28.0, 0.002)
  expect speed_text(now) == "110 cm/s" and spin_text(run, now) == "35 rpm"
}

test "a roller that never moves keeps all of its height" {
  run = Run(Rails([0; 8], [100; 8]), :log)
  expect budget(run, run.first()) == Budget { height: 1.0, travel: 0.0, spin: 0.0, lost: 0.0 }
}

test "at the end of any run it reads as still, and one that dropped has lost all that it had" (
  tried: AnyRails,
  roller: Roller,
) {
  set_time_limit(120s)
  run = Run(tried.rails(), roller)
  now = pose_at(run, run.seconds()).now
  expect speed_text(now) == "0 cm/s" and spin_text(run, now) == "0 rpm"
  if run.ending() == :dropped {
    expect budget(run, now) == Budget { height: 0.0, travel: 0.0, spin: 0.0, lost: 1.0 }
  }
}
