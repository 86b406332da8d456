import ./lanes { Lane }
import ./rails { Gap, Height, Rails }
import ./roller { Roller }
import ./shape { Shape }

fn brisk_answer(lane: Lane) -> Layout {
  (roller, rails) = match lane {
    :orchard =>
      (Roller.cone, Rails([0, 4, 8, 12, 16, 20, 24, 28], [10, 60, 90, 112, 130, 148, 166, 186]))
    :tramway =>
      (Roller.cone, Rails([0, 6, 13, 19, 24, 28, 34, 42], [10, 72, 112, 137, 151, 164, 178, 193]))
    :gate => (Roller.cone, Rails([0, 8, 14, 4, 0, 17, 27, 36], [10, 66, 87, 59, 30, 102, 153, 194]))
    :culvert => (
      Roller.spindle,
      Rails([0, 4, 10, 19, 26, 24, 25, 35], [10, 79, 143, 196, 230, 241, 240, 240]),
    )
    :barn =>
      (Roller.lemon, Rails([0, 2, 8, 12, 16, 18, 19, 26], [110, 142, 161, 172, 178, 181, 185, 189]))
    :mill =>
      (Roller.cone, Rails([0, 2, 6, 10, 4, 0, 15, 32], [10, 77, 130, 168, 145, 120, 140, 160]))
    :postman =>
      (Roller.cone, Rails([0, 4, 8, 13, 19, 26, 34, 46], [10, 62, 100, 126, 142, 150, 154, 156]))
    :beacon =>
      (Roller.top, Rails([0, 10, 21, 31, 40, 44, 22, 56], [10, 52, 80, 98, 110, 100, 68, 139]))
  }

  Layout { rails, roller }
}

fn lofty_answer(lane: Lane) -> Layout {
  (roller, rails) = match lane {
    :orchard =>
      (Roller.cone, Rails([0, 4, 9, 14, 20, 27, 34, 42], [18, 46, 73, 100, 124, 145, 165, 184]))
    :tramway =>
      (Roller.cone, Rails([0, 7, 13, 19, 25, 32, 39, 46], [10, 46, 75, 102, 127, 151, 174, 197]))
    :gate => (Roller.cone, Rails([0, 9, 14, 8, 3, 14, 30, 46], [10, 50, 68, 48, 30, 74, 132, 194]))
    :culvert => (
      Roller.spindle,
      Rails([0, 7, 14, 21, 26, 30, 33, 36], [19, 77, 135, 189, 230, 251, 259, 260]),
    )
    :barn =>
      (Roller.lemon, Rails([0, 4, 8, 12, 15, 19, 23, 28], [110, 136, 158, 174, 184, 189, 190, 190]))
    :mill =>
      (Roller.cone, Rails([0, 2, 6, 10, 4, 0, 20, 42], [10, 77, 130, 168, 145, 120, 155, 196]))
    :postman =>
      (Roller.cone, Rails([0, 6, 11, 16, 21, 27, 34, 41], [21, 59, 91, 117, 138, 154, 168, 182]))
    :beacon =>
      (Roller.top, Rails([0, 9, 18, 27, 36, 44, 51, 58], [10, 28, 45, 62, 82, 102, 124, 150]))
  }

  Layout { rails, roller }
}

fn earned(trial: Trial) -> List<Rosette> { Rosette.all.filter(rosette => trial.earns(rosette)) }

test "every rosette can be won" {
  for lane in Lane.all {
    expect (lane, Trial(lane.plan(), brisk_answer(lane)).earns(:brisk)) == (lane, true)
    expect (lane, Trial(lane.plan(), lofty_answer(lane)).earns(:lofty)) == (lane, true)
  }
}

test "only the first lane works as it's found, and that leaves two rosettes to win" {
  for lane in Lane.all {
    expected: List<Rosette> = if lane == :orchard { [:uphill] } else { [] }
    expect (lane, earned(Trial(lane.plan(), lane.plan().start))) == (lane, expected)
  }
}

test "a brisk run needn't be lofty, nor a lofty one brisk" {
  expect earned(Trial(Lane.orchard.plan(), brisk_answer(:orchard))) == [:uphill, :brisk]
  expect earned(Trial(Lane.orchard.plan(), lofty_answer(:orchard))) == [:uphill, :lofty]
}

// The mill's posts ask for so much speed that its lofty answer is brisk as well.
test "no lane's limit is so loose that the answer to its other rosette meets it" {
  for lane in Lane.all {
    expect (lane, Trial(lane.plan(), brisk_answer(lane)).earns(:lofty)) == (lane, false)
    expect (lane, Trial(lane.plan(), lofty_answer(lane)).earns(:brisk)) == (lane, lane == :mill)
  }
}

// These times are from a separate model, which takes steps of a millimeter and looks for the
// contact every fifth of one. They're counted from 0.5 m, since a roller is let go from a balance
// on the end of the rails, and a finer model lingers there longer.
test "the time to a lane's last post is within 2% of a finer model's" {
  for (lane, expected) in [
    (Lane.orchard, 6.164),
    (:gate, 8.421),
    (:postman, 14.29),
    (:beacon, 11.055),
  ] {
    trial = Trial(lane.plan(), brisk_answer(lane))
    seconds =
      (trial.seconds_at(trial.plan.posts.size - 1) else 0.0) - trial.run.instants[50].seconds
    expect (lane, seconds.is_near(expected, 0.02 * expected)) == (lane, true)
  }
}

fn on_orchard(heights: [Height; 8], gaps: [Gap; 8]) -> Trial {
  Trial(Lane.orchard.plan(), Layout { rails: Rails(heights, gaps) })
}

test "Brisk is lost by a fiftieth of a second, and is timed at the last post" {
  heights: [Height; 8] = [0, 4, 8, 12, 16, 20, 24, 28]
  late = on_orchard(heights, [10, 42, 80, 100, 114, 140, 166, 192])
  expect 9.0 < (late.seconds_at(2) else 0.0) < 9.02 and earned(late) == [:uphill]

  in_time = on_orchard(heights, [10, 43, 80, 100, 114, 140, 166, 192])
  expect 8.9 < (in_time.seconds_at(2) else 0.0) < 9.0 < in_time.run.seconds()
  expect earned(in_time) == [:uphill, :brisk]
}

// The last meter of rail rises from 24 cm, and the roller turns back before the end of it.
test "Lofty is won by just the height that it asks for, where the roller gets to" {
  exact = on_orchard([0, 4, 8, 12, 16, 20, 24, 44], [10, 36, 62, 88, 114, 140, 166, 172])
  expect exact.run.furthest().mark == 680 and earned(exact) == [:uphill, :lofty]

  // This climbs 24 + 0.88 × 18 = 39.84 cm.
  short = on_orchard([0, 4, 8, 12, 16, 20, 24, 42], [10, 36, 62, 88, 114, 140, 166, 170])
  expect short.run.furthest().mark == 688 and earned(short) == [:uphill]
}

test "a roller that scores every post and then drops through wins nothing" {
  var layout = brisk_answer(:orchard)
  layout.rails.trestles[7].gap = 210
  trial = Trial(Lane.orchard.plan(), layout)
  expect trial.scores.size == 3 and earned(trial) == []
}

test "the culvert can't be narrowed, nor the foot of the hill raised" {
  trial = Trial(Lane.culvert.plan(), Layout { rails: Rails([50; 8], [100; 8]) })
  expect trial.run.course.rails
    == Rails([0, 50, 50, 50, 50, 50, 50, 50], [100, 100, 100, 100, 230, 100, 100, 100])
}

test "the gateway, the culvert and the barn door are the only gaps that are fixed" {
  for lane in Lane.all {
    rails = Trial(lane.plan(), Layout { rails: Rails([0; 8], [99; 8]) }).run.course.rails
    gaps: [Gap; 8] = match lane {
      :gate => [99, 99, 99, 99, 30, 99, 99, 99]
      :culvert => [99, 99, 99, 99, 230, 99, 99, 99]
      :barn => [110, 99, 99, 99, 99, 99, 99, 99]
      else => [99; 8]
    }

    expect (lane, rails) == (lane, Rails([0; 8], gaps))
  }
}

fn on_culvert(width: Int) -> Trial {
  roller = Roller.own(Shape { width, radii: [72, 48, 30, 16, 6] })
  Trial(Lane.culvert.plan(), Layout { ..Lane.culvert.plan().start, roller })
}

test "a roller of your own crosses a gap of just its width, and wins on the same terms" {
  trial = on_culvert(230)
  expect earned(trial) == [:uphill, :brisk]
  for post, seconds in [2.8, 5.4, 9.5] {
    expect (trial.seconds_at(post) else 0.0).is_near(seconds, 0.2)
  }
}

test "a roller of your own drops through a gap that's a centimeter wider than it is" {
  trial = on_culvert(229)
  expect trial.scores.size == 1 and earned(trial) == []
  expect trial.run.ending() == :dropped and trial.run.last().mark == 399
}
