// The farmer, whose shoulder we're looking over. The origin is the middle of his head.
import browser
import math { pi }
import ./brush { Brush, point }

const skin = "#f0b58c"
const shirt = "#f4ead2"

// As he grows baffled, his hat lifts, his jaw drops and he scratches his head.
pub fn paint(brush: Brush, bafflement: F64, seconds: F64) {
  camera = brush.camera
  size = min(camera.height / 430.0, camera.width / 760.0)
  origin = point((108.0 - 700.0 * camera.swing) * size, camera.height - 112.0 * size)
  brush.at(origin, size, () => {
    body(brush)
    head(brush, bafflement)
    arm(brush, min(bafflement * 4.0, 1.0), seconds)
    hat(brush, bafflement)
    questions(brush, bafflement, seconds)
  })
}

fn body(brush: Brush) {
  brush.box(-19.0, 20.0, 36.0, 36.0, "#dd9f76")
  brush.oval(-2.0, 112.0, 84.0, 66.0, shirt)
  brush.line([point(-40.0, 58.0), point(-22.0, 115.0)], "#3f6699", 15.0)
  brush.line([point(36.0, 58.0), point(18.0, 115.0)], "#3f6699", 15.0)
  brush.box(-40.0, 94.0, 76.0, 40.0, "#3f6699")
  brush.line([point(-21.0, 47.0), point(0.0, 51.0), point(20.0, 47.0)], "#c8402e", 11.0)
}

fn head(brush: Brush, bafflement: F64) {
  brush.disk(0.0, 0.0, 38.0, skin)
  brush.oval(-22.0, 2.0, 18.0, 25.0, "#d9d4c8")
  brush.oval(-5.0, 5.0, 7.5, 10.0, "#e39c76")
  brush.oval(20.0, 11.0, 9.0, 7.0, "#ea9478")
  brush.disk(40.0, 4.0, 9.0, "#e98f73")

  brush.oval(25.0, -9.0, 6.0, 3.0 + 5.5 * bafflement, "#ffffff")
  brush.disk(28.0, -9.0, 2.6, "#33291f")
  brow = -15.0 - 9.0 * bafflement
  brush.line([point(17.0, brow - 2.0 + 4.0 * bafflement), point(32.0, brow)], "#bdb6a6", 5.0)

  brush.oval(26.0, 23.0 + 3.0 * bafflement, 5.5, 1.0 + 6.5 * bafflement, "#6b2b22")
  brush.oval(31.0, 16.0, 12.0, 4.8, "#e9e5da")

  // The straw in his mouth droops.
  tip = point(68.0 - 12.0 * bafflement, 12.0 + 42.0 * bafflement)
  brush.line([point(30.0, 23.0), tip], "#d9b44a", 2.0)
  brush.disk(tip.x, tip.y, 3.6, "#e8c862")
}

fn arm(brush: Brush, raised: F64, seconds: F64) {
  if raised == 0.0 { return }
  elbow = point(-92.0, 150.0 - 135.0 * raised)
  hand = point(-80.0 + 46.0 * raised, 190.0 - 208.0 * raised + 3.5 * (seconds * 13.0).sin())
  brush.line([elbow, hand], skin, 20.0)
  brush.disk(hand.x, hand.y, 13.0, skin)
  brush.line([point(-60.0, 88.0), elbow], shirt, 32.0)
}

fn hat(brush: Brush, bafflement: F64) {
  brush.at(point(-2.0 - 6.0 * bafflement, -27.0 - 17.0 * bafflement), 1.0, () => {
    brush.pen.rotate(-0.08 - 0.26 * bafflement)
    brush.oval(0.0, 0.0, 64.0, 11.0, "#d9ad4e")
    brush.pen.begin_path()
    brush.pen.ellipse(0, -2, 35, 33, 0, pi, 0)
    brush.pen.fill_style = "#ebc668"
    brush.pen.fill()
    brush.line([point(-31.0, -6.0), point(0.0, -4.0), point(31.0, -6.0)], "#8f3a2a", 7.0)
  })
}

fn questions(brush: Brush, bafflement: F64, seconds: F64) {
  for i, spot in [point(66.0, -52.0), point(88.0, -22.0), point(96.0, -64.0)] {
    brush.faded((bafflement - 0.15 - 0.27 * F64(i)) * 8.0, () => {
      y = spot.y + 3.0 * (seconds * 3.0 + F64(i) * 2.0).sin()
      brush.write("?", spot.x + 1.5, y + 1.5, 34.0, "#33291f")
      brush.write("?", spot.x, y, 34.0, "#fffdf5")
    })
  }
}
