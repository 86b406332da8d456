// The marker posts on the far bank. Each one's disk turns gold when it scores.
import ../rules/posts { Post }
import ../rules/trial { Trial }
import ./brush { Brush, point }
import ./camera { Place }
import ./land { Hill, bank }

// The disks are this many meters above the turf, which clears the roller.
const post_height = 1.45

const sparkle_seconds = 0.8

pub fn paint(brush: Brush, trial: Trial, hill: Hill, seconds: F64) {
  for index, post in trial.plan.posts {
    since = trial.seconds_at(index).map(scored => seconds - scored) else -1.0
    foot = hill.at(F64(post.mark) / 100.0, -bank - 0.07)
    top = Place { ..foot, y: foot.y + post_height }
    width = brush.camera.scale_at(foot) * 0.06
    brush.wire([foot, top], "#6d5a41", width + 1.5)
    brush.wire([foot, top], "#fbf5e4", width)
    brush.stand(Place { ..foot, y: F64(post.ribbon) / 100.0 }, () => ribbon(brush))
    brush.stand(top, () => disk(brush, index + 1, since))
  }
}

fn ribbon(brush: Brush) {
  brush.box(-5.0, -2.5, 10.0, 5.0, "#2563b8")
  brush.shape([point(4.0, 0.0), point(20.0, -7.0), point(15.0, 0.0), point(20.0, 7.0)], "#2563b8")
}

// `since` is the seconds since the post scored, and is negative until it has.
fn disk(brush: Brush, number: Int, since: F64) {
  if 0.0 <= since < sparkle_seconds {
    spread = since / sparkle_seconds
    brush.faded(1.0 - spread, () => brush.disk(0.0, 0.0, 20.0 + 34.0 * spread, "#fff3b0"))
  }

  brush.disk(0.0, 0.0, 19.0, "#5a4630")
  brush.disk(0.0, 0.0, 17.0, if since >= 0.0 { "#ffc533" } else { "#fffdf5" })
  brush.write("{number}", 0.0, 0.0, 21.0, "#33291f")
}
