// The showing of a run: once as the farmer sees it, and then again from the side.

pub type Viewpoint = farmer | side

pub type Cue = ready | rolling | wondering(seconds_left: F64) | rewinding | ended

const wonder_seconds = 1.8
const swing_seconds = 1.6
const settle_seconds = 0.6

pub data Reel {
  cue: Cue = :ready,
  is_paused: Bool = false,
  seconds: F64 = 0.0,  // This is the time in the run.
  viewpoint: Viewpoint = :farmer,
  swing: F64 = 0.0,  // The camera follows the viewpoint, from 0 for the farmer to 1 for the side.
  has_replay: Bool = false,  // The showing from the side is still to come.
  has_reached_end: Bool = false,
  settling: F64 = 0.0,  // The water is at rest in this many seconds, once the run has played out.
}

pub fn Reel.is_under_way(self) -> Bool { @cue != :ready and @cue != :ended }
pub fn Reel.is_playing(self) -> Bool { @is_under_way() and not @is_paused }
pub fn Reel.is_swinging(self) -> Bool { @swing != @goal() }
pub fn Reel.is_settling(self) -> Bool { @settling > 0.0 }

// How far any spray has fallen back, from 0 until the run's end to 1 once the water is at rest.
pub fn Reel.calm(self, length: F64) -> F64 {
  if @seconds < length { 0.0 } else { 1.0 - @settling / settle_seconds }
}

// The camera starts and stops gently.
pub fn Reel.eased_swing(self) -> F64 { @swing * @swing * (3.0 - 2.0 * @swing) }

// Puts the roller back at the foot of the lane, and leaves the camera where it is.
pub fn Reel.reset(edit self) { self = Reel { viewpoint: @viewpoint, swing: @swing } }

// Pauses where it is, in a run whose end has changed and so hasn't been seen.
pub fn Reel.hold(edit self) {
  claim not @is_playing() and @is_under_way() == old @is_under_way() and not @has_reached_end
  claim identical((@seconds, @viewpoint, @swing), old (@seconds, @viewpoint, @swing))

  (@is_paused, @has_reached_end) = (true, false)
}

pub fn Reel.start(edit self) {
  self = Reel { cue: :rewinding, seconds: @seconds, swing: @swing, has_replay: true }
}

// Someone who picks a viewpoint keeps it.
pub fn Reel.look_from(edit self, viewpoint: Viewpoint) {
  @viewpoint = viewpoint
  @has_replay = false
  if @cue is :wondering(_) { @cue = :ended }
}

// This begins a showing, if there isn't one. `length` is the run's, in seconds.
pub fn Reel.seek(edit self, seconds: F64, length: F64) {
  if @cue == :ready { @has_replay = @viewpoint == :farmer }
  @seconds = seconds.clamp(0.0, length)
  @cue = if @seconds == length { :ended } else { :rolling }
  @is_paused = true
  @settling = 0.0
  if @cue == :ended { @has_reached_end = true }
}

pub fn Reel.skip_to_end(edit self, length: F64) {
  @look_from(:side)
  @seek(length, length)
}

pub fn Reel.finish_swing(edit self) { @swing = @goal() }

// Moves on by `elapsed` seconds, in which the run goes `pace` times as fast as life.
pub fn Reel.advance(edit self, elapsed: F64, pace: F64, length: F64) {
  // Outside a rewind, the run's time only goes on. That keeps a scored post from going out again.
  claim if old @cue != :rewinding
      and 0.0 <= old @seconds <= length
      and 0.0 <= elapsed <= 1e6
      and 0.0 <= pace <= 1e6 {
    old @seconds <= @seconds <= length
  }

  swing_left = (@goal() - @swing).abs()
  step = min(elapsed / swing_seconds, swing_left)
  if step == swing_left { @finish_swing() } else { @swing += step.copysign(@goal() - @swing) }
  @settling = max(@settling - elapsed, 0.0)
  if @is_paused { return }

  match @cue {
    :ready | :ended => {}
    :rolling => @roll(elapsed * pace, length)
    :wondering(left) => @wonder(left - elapsed)

    // The roller goes back as the camera swings, and they arrive together.
    :rewinding if @is_swinging() => @seconds *= 1.0 - step / swing_left
    :rewinding => (@cue, @seconds) = (:rolling, 0.0)
  }
}

fn Reel.roll(edit self, seconds: F64, length: F64) {
  @seconds = min(@seconds + seconds, length)
  if @seconds < length { return }
  @has_reached_end = true
  @settling = settle_seconds
  @cue = if @has_replay { :wondering(wonder_seconds) } else { :ended }
}

fn Reel.wonder(edit self, seconds_left: F64) {
  if seconds_left > 0.0 {
    @cue = :wondering(seconds_left)
  } else {
    (@cue, @viewpoint, @has_replay) = (:rewinding, :side, false)
  }
}

fn Reel.goal(self) -> F64 {
  if @viewpoint == :side { 1.0 } else { 0.0 }
}
