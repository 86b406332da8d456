import ./rails { Rails }

// The rails rise 4 cm to the meter.
fn uphill() -> Run {
  Run(Rails([0, 4, 8, 12, 16, 20, 24, 28], [10, 35, 60, 85, 110, 135, 160, 185]), :cone)
}

// The log gets as far as mark 262, and rolls back to near the start.
fn out_and_back() -> Run { Run(Rails([0, -10, -10, 5, 5, 5, 5, 5], [100; 8]), :log) }

fn low_post(mark: Mark) -> Post { Post { mark, ribbon: -30 } }

test "a post scores if the rails are just as high as its ribbon" {
  expect scores([Post { mark: 150, ribbon: 6 }, Post { mark: 700, ribbon: 28 }], uphill())
    == [150, 700]
  expect scores([Post { mark: 149, ribbon: 6 }], uphill()) == []
}

test "after a post is missed, no later one scores" {
  posts = [low_post(100), Post { mark: 200, ribbon: 9 }, low_post(300)]
  expect scores(posts, uphill()) == [100]
}

test "a post that's passed twice scores once" {
  expect scores([low_post(100), low_post(200)], out_and_back()) == [100, 200]
}

test "a post that's passed out of turn scores on the way back" {
  run = out_and_back()
  scored = scores([low_post(200), low_post(100), low_post(150)], run)
  expect scored.size == 2 and scored[0] == 200
  expect run.instants[scored[1]].mark == 100 and run.instants[scored[1]].leg == :returning
}

test "a post doesn't score for a roller that drops through beside it" {
  run = Run(Rails([0, -10, -20, -30, -30, -30, -30, -30], [10, 10, 10, 10, 181, 10, 10, 10]), :log)
  expect scores([low_post(399), low_post(400)], run) == [399]
}

test "a post can ask for speed or for spin" {
  // After 2.5 m down a slope of 1 in 25, a log has 9.4 cm of motion left from the 10 that it fell.
  // Two thirds of that is travel, so it goes at 1.109 m/s, and turns 35.3 times a minute.
  run = Run(Rails([0, -4, -8, -12, -16, -20, -24, -28], [100; 8]), :log)
  expect scores([Post { ..low_post(250), demand: :speed(110) }], run) == [250]
  expect scores([Post { ..low_post(250), demand: :speed(111) }], run) == []
  expect scores([Post { ..low_post(250), demand: :spin(35) }], run) == [250]
  expect scores([Post { ..low_post(250), demand: :spin(36) }], run) == []
}
