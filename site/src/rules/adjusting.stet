// When a run can be kept, though the rails have changed.
//
// A run is never pieced together from two sets of rails, since raising them under the roller would
// give it energy. The run on the new rails is worked out from the foot, and takes over from the old
// one if the two are the same so far.
import ./pose { pose_at }
import ./trial { Trial }

pub fn is_same_so_far(watched: Trial, next: Trial, seconds: F64) -> Bool {
  pose = pose_at(watched.run, seconds)
  pose_at(next.run, seconds) == pose
    and next.run.instants[..pose.index] == watched.run.instants[..pose.index]
    and lit(next, seconds) == lit(watched, seconds)
}

// A post goes by the rails under the axle, which can change without the roller's touching them.
fn lit(trial: Trial, seconds: F64) -> [Int] { trial.scores[..trial.score_by(seconds)] }
