import ./pose { pose_at }
import ./rails { Rails }
import ./samples { downhill, out_and_back }

// Each mood that he passes through in a run.
fn moods(run: Run) -> List<Mood> {
  var seen = List<Mood>()
  for now in run.instants {
    next = mood(run, pose_at(run, now.seconds), true)
    if seen.last() != next { seen.push(next) }
  }

  seen
}

test "the farmer grows more baffled as the roller climbs" {
  run = Run(Rails([0, 6, 12, 18, 24, 30, 36, 42], [10, 36, 62, 88, 114, 140, 166, 192]), :cone)
  expect moods(run) == [:waiting, :puzzled, :baffled, :shaken, :astounded, :converted]
}

test "the farmer isn't fooled by a roller that sticks, goes downhill, comes back or drops" {
  expect moods(Run(Rails([0; 8], [100; 8]), :log)) == [:smug]
  expect moods(Run(downhill, :log)) == [:waiting, :unimpressed]
  expect moods(Run(out_and_back, :log)).last() == :relieved
  expect moods(Run(Rails([0; 8], [10, 280, 10, 10, 10, 10, 10, 10]), :cone))
    == [:waiting, :splashed]
}

test "the farmer doesn't say that it's coming back, when it has coasted to a stop on the level" {
  run = Run(Rails([0, -1, -1, -1, -1, -1, -1, -1], [100; 8]), :log)
  expect run.last().mark == run.furthest().mark and moods(run) == [:waiting, :smug]
}
