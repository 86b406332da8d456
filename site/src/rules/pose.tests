import ./samples { downhill }

test "between two instants the roller is between their places" {
  run = Run(downhill, :log)
  pose = pose_at(run, mix(run.instants[300].seconds, run.instants[301].seconds, 0.25))
  expect pose.index == 300 and pose.x.is_near(3.0025, 1e-9) and pose.y.is_near(0.1801, 1e-4)

  // Its center has gone 3.0049 m down the slope, on a radius of 30 cm.
  expect pose.angle.is_near(3.0049 / 0.3, 1e-4)
}

test "the roller waits at each end of the run" {
  run = Run(downhill, :log)
  expect pose_at(run, 0.0).x == 0.0 and pose_at(run, 1000.0).x == 7.0
}
