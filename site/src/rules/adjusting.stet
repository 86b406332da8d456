// When a run can be kept, though the rails have changed.
//
// A run is never pieced together from two sets of rails, since raising them under the roller would
// give it energy. The run on the new rails is worked out from the foot, and takes over from the old
// one if the two are the same so far.
import ./pose { pose_at, shows_the_latest_instant }
import ./run { energy_only_falls }
import ./seat { seat_at }
import ./trial { Trial, posts_light_in_order }

pub fn is_same_so_far(watched: Trial, next: Trial, seconds: F64) -> Bool {
  claim if result { pose_at(next.run, seconds) == pose_at(watched.run, seconds) }

  pose = pose_at(watched.run, seconds)
  pose_at(next.run, seconds) == pose
    and next.run.instants[..pose.index] == watched.run.instants[..pose.index]
    and lit(next, seconds) == lit(watched, seconds)
}

// A post goes by the rails under the axle, which can change without the roller's touching them.
fn lit(trial: Trial, seconds: F64) -> [Int] { trial.scores[..trial.score_by(seconds)] }

// Every instant that has been watched is one of the new run's, and sits where the new rails hold
// it.
pub proof fn its_past_is_on_the_new_rails(watched: Trial, next: Trial, seconds: F64, index: Int) {
  require is_same_so_far(watched, next, seconds)
  require 0 <= index < watched.run.instants.size, watched.run.instants[index].seconds <= seconds

  spec seen = watched.run.instants[index]
  claim index < next.run.instants.size and next.run.instants[index] == seen
  claim seen.seat == seat_at(next.run.course.rails, next.run.course.roller, seen.mark)

  shows_the_latest_instant(watched.run, seconds, index)
}

// No post lights or goes out, and those that are lit keep their times.
pub proof fn its_posts_stay_as_they_were(watched: Trial, next: Trial, seconds: F64, post: Size) {
  require is_same_so_far(watched, next, seconds)
  claim next.score_by(seconds) == watched.score_by(seconds)
  claim if post < watched.score_by(seconds) { next.seconds_at(post) == watched.seconds_at(post) }

  posts_light_in_order(watched, seconds, post)
  if post < watched.score_by(seconds) {
    its_past_is_on_the_new_rails(watched, next, seconds, watched.scores[post])
  }
}

// However the rails were changed, it never again has more energy than it had when it was paused.
pub proof fn adjusting_gives_it_no_energy(watched: Trial, next: Trial, seconds: F64, later: F64) {
  require is_same_so_far(watched, next, seconds), 0.0 <= seconds <= later
  claim pose_at(next.run, later).now.energy() <= pose_at(watched.run, seconds).now.energy()

  paused = pose_at(next.run, seconds).index
  shows_the_latest_instant(next.run, seconds, paused)
  shows_the_latest_instant(next.run, later, paused)
  energy_only_falls(next.run, paused, pose_at(next.run, later).index)
}
