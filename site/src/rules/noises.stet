// What can be heard as a run plays.
import ./trial { Trial }

pub type Noise = bell(post: Int) | thud | splash

// The noises that come after `from` and no later than `to`, which are times in the run.
pub fn noises(trial: Trial, from: F64, to: F64) -> List<Noise> {
  var heard = List<Noise>()
  for post in trial.score_by(from)..trial.score_by(to) { heard.push(:bell(post)) }
  if from < trial.run.seconds() <= to {
    match trial.run.ending() {
      :arrived => heard.push(:thud)
      :dropped => heard.push(:splash)
      :stuck | :fell_short => {}
    }
  }

  heard
}
