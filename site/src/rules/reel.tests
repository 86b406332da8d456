// Plays a run of ten seconds, at ten frames a second.
fn play(edit reel: Reel, tenths: Int) {
  for _ in 0..tenths { reel.advance(0.1, 1.0, 10.0) }
}

test "a run is shown to the farmer, and then from the side" {
  var reel = Reel {}
  reel.start()
  play(edit reel, 51)
  expect reel.swing == 0.0 and reel.seconds.is_near(5.0, 1e-9) and not reel.has_reached_end
  play(edit reel, 55)
  expect reel.swing == 0.0 and reel.seconds == 10.0 and reel.has_reached_end
  play(edit reel, 40)
  expect reel.swing == 1.0 and 0.5 < reel.seconds < 1.5
  play(edit reel, 100)
  expect reel.cue == :ended and reel.viewpoint == :side and reel.seconds == 10.0
}

test "there's no replay for someone who has picked a viewpoint" {
  var reel = Reel {}
  reel.start()
  play(edit reel, 105)
  reel.look_from(:farmer)
  play(edit reel, 100)
  expect reel.cue == :ended and reel.swing == 0.0
}

test "a pause stops the roller, but not the camera" {
  var reel = Reel {}
  reel.seek(4.0, 10.0)
  reel.look_from(:side)
  play(edit reel, 20)
  expect reel.seconds == 4.0 and reel.swing == 1.0
}

test "the water settles after the run's end, even in a pause, and at once if you skip there" {
  var reel = Reel {}
  reel.start()
  play(edit reel, 100)
  expect reel.calm(10.0) == 0.0
  play(edit reel, 4)
  expect 0.0 < reel.calm(10.0) < 1.0

  var skipped = copy reel
  skipped.skip_to_end(10.0)
  reel.is_paused = true
  play(edit reel, 5)
  expect reel.calm(10.0) == 1.0 and skipped.calm(10.0) == 1.0
}

type Press = start | reset | hold | look(Viewpoint) | seek(u8) | skip | toggle | wait(u8)

fn press(edit reel: Reel, step: Press) {
  match step {
    :start => reel.start()
    :reset => reel.reset()
    :hold => if reel.cue == :rolling { reel.hold() }
    :look(viewpoint) => reel.look_from(viewpoint)
    :seek(tenths) => reel.seek(F64(tenths) / 10.0, 10.0)
    :skip => reel.skip_to_end(10.0)
    :toggle => reel.is_paused = not reel.is_paused
    :wait(tenths) => play(edit reel, tenths)
  }
}

test "whatever is pressed, the reel stays inside the run, and ends if it's left to play" (
  presses: List<Press>,
) {
  var reel = Reel {}
  for step in presses {
    press(edit reel, step)
    expect 0.0 <= reel.seconds <= 10.0 and 0.0 <= reel.swing <= 1.0
  }

  reel.is_paused = false
  play(edit reel, 270)
  expect not reel.is_under_way() and not reel.is_swinging() and not reel.is_settling()
}

test "however a run is begun, it ends from the side, unless the farmer's view was picked" (
  presses: List<Press>,
) {
  var reel = Reel {}, is_picked = false
  for step in presses {
    press(edit reel, step)
    if step is :start | :reset { is_picked = false }
    if step == :look(:farmer) { is_picked = true }
  }

  if is_picked or not reel.is_under_way() { return }
  reel.is_paused = false
  play(edit reel, 270)
  expect reel.cue == :ended and reel.viewpoint == :side
}
