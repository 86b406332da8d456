import ./rails { Rails }

fn downhill() -> Run {
  Run(Rails([0, -4, -8, -12, -16, -20, -24, -28], [100; 8]), :log)
}

test "between two instants the roller is between their places" {
  run = downhill()
  pose = pose_at(run, mix(run.instants[300].seconds, run.instants[301].seconds, 0.25))
  expect pose.index == 300 and pose.x.is_near(3.0025, 1e-9) and pose.y.is_near(0.1801, 1e-4)

  // Its center has gone 3.0049 m down the slope, on a radius of 30 cm.
  expect pose.angle.is_near(3.0049 / 0.3, 1e-4)
}

test "it waits at each end of the run" {
  expect pose_at(downhill(), 0.0).x == 0.0 and pose_at(downhill(), 1000.0).x == 7.0
}
