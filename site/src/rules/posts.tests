import ./samples { downhill, out_and_back, short_hole, uphill }

fn low_post(mark: Mark) -> Post { Post { mark, ribbon: -30 } }

test "a post scores if the rails are just as high as its ribbon" {
  run = Run(uphill, :cone)
  expect scores([Post { mark: 150, ribbon: 6 }, Post { mark: 700, ribbon: 28 }], run) == [150, 700]
  expect scores([Post { mark: 149, ribbon: 6 }], run) == []
}

test "after a post is missed, no later one scores" {
  posts = [low_post(100), Post { mark: 200, ribbon: 9 }, low_post(300)]
  expect scores(posts, Run(uphill, :cone)) == [100]
}

test "a post that's passed twice scores once" {
  expect scores([low_post(100), low_post(200)], Run(out_and_back, :log)) == [100, 200]
}

test "a post that's passed out of turn scores on the way back" {
  run = Run(out_and_back, :log)
  scored = scores([low_post(200), low_post(100), low_post(150)], run)
  expect scored.size == 2 and scored[0] == 200
  expect run.instants[scored[1]].mark == 100 and run.instants[scored[1]].leg == :returning
}

test "a post doesn't score for a roller that drops through beside it" {
  run = Run(short_hole, :log)
  expect scores([low_post(399), low_post(400)], run) == [399]
}

test "a post can ask for speed or for spin" {
  // After 2.5 m down a slope of 1 in 25, a log has 9.4 cm of motion left from the 10 that it fell.
  // Two thirds of that is travel, so it goes at 1.109 m/s, and turns 35.3 times a minute.
  run = Run(downhill, :log)
  expect scores([Post { ..low_post(250), demand: :speed(110) }], run) == [250]
  expect scores([Post { ..low_post(250), demand: :speed(111) }], run) == []
  expect scores([Post { ..low_post(250), demand: :spin(35) }], run) == [250]
  expect scores([Post { ..low_post(250), demand: :spin(36) }], run) == []
}
