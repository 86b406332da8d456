// Plays the run back.
import widgets/toasts
import ./rules/adjusting { is_same_so_far }
import ./rules/noises { noises }
import ./rules/pose { pose_at }
import ./rules/reel { Reel, Viewpoint }
import ./rules/trial { Trial }
import ./saved
import ./sound
import ./workshop

pub const fast_pace = 3

pub var reel = Reel {}
pub var is_fast = false

pub live length = workshop.trial.run.seconds()
pub live pose = pose_at(workshop.trial.run, @reel.seconds)

pub fn roll_or_pause() {
  sound.wake()
  if @reel.is_under_way() { @reel.is_paused = not @reel.is_paused } else { @reel.start() }

  // On a small screen, the picture is out of sight while the rails are being set.
  if @reel.is_playing() { Window.scroll_into_view("scene") }
}

pub fn reset() { @reel.reset() }
pub fn look_from(viewpoint: Viewpoint) { @reel.look_from(viewpoint) }
pub fn toggle_pace() { @is_fast = not @is_fast }

// A trestle has just changed, and `watched` is the trial from before that.
pub fn follow_adjustment(watched: Trial) {
  if @reel.cue != :rolling {
    @reel.reset()
  } else if is_same_so_far(watched, workshop.trial, @reel.seconds) {
    @reel.hold()
  } else {
    @reel.reset()
    toasts.show("The roller had already reached those rails, so it's back at the foot.")
  }
}

pub fn seek(seconds: F64) {
  @reel.seek(seconds, @length)
  judge()
}

pub fn skip_to_end() {
  @reel.skip_to_end(@length)
  judge()
}

// Rosettes wait for the end of the run, so that they don't give it away.
fn judge() {
  if @reel.cue is :wondering(_) | :ended { saved.award(workshop.lane, workshop.trial) }
}

task play {
  run while @reel.is_playing() or @reel.is_swinging() or @reel.is_settling()

  var last_frame = await Window.next_frame()
  loop {
    now = await Window.next_frame()
    if Window.matches_media("(prefers-reduced-motion: reduce)") { @reel.finish_swing() }

    // A hidden tab gets no frames, so a long gap counts as a short one.
    advance((now - last_frame).clamp(0.0, 250.0) / 1000.0)
    last_frame = now
  }
}

fn advance(elapsed: F64) {
  before = @reel.seconds
  @reel.advance(elapsed, if @is_fast { F64(fast_pace) } else { 1.0 }, @length)
  for noise in noises(workshop.trial, before, @reel.seconds) { sound.play(noise) }
  judge()
}
