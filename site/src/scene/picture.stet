// The whole picture, painted from back to front.
import browser
import ../rules/mood { bafflement }
import ../rules/pose { pose_at }
import ../rules/trial { Trial }
import ./brush { Brush }
import ./camera { Camera }
import ./farmer
import ./land { Hill }
import ./markers
import ./props
import ./sky
import ./track
import ./truth

// `swing` is 0 for the farmer's view, and 1 for the side. `calm` is 1 once the water has settled.
pub data Shot { width: F64, height: F64, seconds: F64, swing: F64, calm: F64 }

pub fn paint(pen: CanvasRenderingContext2D, trial: Trial, shot: Shot) {
  pose = pose_at(trial.run, shot.seconds)
  brush = Brush { pen, camera: Camera(shot.width, shot.height, shot.swing, pose.x) }
  hill = Hill(trial.plan)
  pen.line_cap = :round
  pen.line_join = :round

  sky.paint(brush)
  land.paint_far_side(brush, hill)
  props.paint(brush, hill)
  truth.paint_haze(brush)
  markers.paint(brush, trial, hill, shot.seconds)
  track.paint(brush, trial, pose, shot.calm)
  land.paint_near_side(brush, hill)
  truth.paint(brush, trial.run, pose)
  farmer.paint(brush, bafflement(trial.run, pose), shot.seconds)
}
