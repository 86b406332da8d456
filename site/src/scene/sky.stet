// The sky and the distant downs, which slide past as the camera swings.
import browser
import ./brush { Brush, point, scatter }
import ./camera { Point }

pub fn paint(brush: Brush) {
  (width, height) = (brush.camera.width, brush.camera.height)
  air = brush.pen.create_linear_gradient(0, 0, 0, height * 0.45)
  air.add_color_stop(0, "#86c3e6")
  air.add_color_stop(1, "#f6f0d2")
  brush.pen.fill_style = air
  brush.pen.fill_rect(0, 0, width, height)

  origin = point(width / 2.0, height / 2.0 - brush.camera.scale * 0.9)
  size = brush.camera.scale / 100.0
  slide = brush.camera.swing * 260.0
  brush.at(origin, size, () => {
    brush.disk(slide - 270.0, -56.0, 44.0, "rgb(255 250 215 / 0.4)")
    brush.disk(slide - 270.0, -56.0, 27.0, "#fff6c9")
    for i in -5..5 {
      cloud(brush, F64(i) * 250.0 + slide, -55.0 - 110.0 * scatter(i + 9), 0.6 + 0.6 * scatter(i))
    }

    downs(brush, slide, -14.0, 1.0, "#a9c9b4")
    downs(brush, slide * 1.3, 14.0, 4.0, "#96bf86")
  })
}

fn cloud(brush: Brush, x: F64, y: F64, size: F64) {
  brush.at(point(x, y), size, () => {
    brush.oval(0.0, 0.0, 58.0, 12.0, "#fdfdf8")
    brush.oval(-16.0, -11.0, 24.0, 16.0, "#fdfdf8")
    brush.oval(14.0, -8.0, 25.0, 13.0, "#fdfdf8")
  })
}

fn downs(brush: Brush, slide: F64, level: F64, phase: F64, color: Str) {
  var edge: List<Point> = [point(1600.0, 900.0), point(-1600.0, 900.0)]
  for step in -80..=80 {
    x = F64(step) * 20.0
    along = (x - slide) / 150.0 + phase
    edge.push(point(x, level + 15.0 * along.sin() + 7.0 * (along * 2.3).cos()))
  }

  brush.shape(edge, color)
}
