// What stands in the far field. These are cutouts, measured in centimeters from their feet.
import ./brush { Brush, point, scatter }
import ./land { Hill, brow, crest }

pub fn paint(brush: Brush, hill: Hill) {
  brush.stand(hill.at(crest, -1.2), () => cottage(brush))
  for (x, z) in [
    (crest, -4.4),
    (crest, 5.4),
    (10.5, brow),
    (5.6, brow),
    (1.1, brow),
    (-2.6, brow),
  ] {
    brush.stand(hill.at(x, z), () => tree(brush))
  }

  hedges(brush, hill)

  // The sheep leave the side view, where they'd be in the way of the path.
  for (x, z) in [(11.0, 0.9), (9.6, -2.9), (3.1, -4.7), (5.6, -5.0)] {
    brush.faded(1.0 - brush.camera.swing, () => brush.stand(hill.at(x, z), () => sheep(brush)))
  }
}

// One hedge runs along the crest, with a gap for the road, and the other comes down the field.
fn hedges(brush: Brush, hill: Hill) {
  for i in 0..32 {
    z = brow + 0.48 * F64(i)
    if not 1.9 < z < 3.7 { brush.stand(hill.at(crest, z), () => bush(brush, i)) }
  }

  for i in 0..44 {
    brush.stand(hill.at(crest - 0.55 * F64(i), brow), () => bush(brush, i))
  }
}

fn tree(brush: Brush) {
  brush.shape([point(-8.0, 0.0), point(-4.0, -70.0), point(5.0, -70.0), point(8.0, 0.0)], "#6b4c33")
  brush.oval(0.0, -88.0, 58.0, 36.0, "#4b8043")
  brush.oval(-16.0, -106.0, 36.0, 30.0, "#5a9149")
  brush.oval(22.0, -102.0, 30.0, 24.0, "#548a46")
  for i in 0..7 {
    brush.disk(84.0 * scatter(i) - 42.0, -72.0 - 42.0 * scatter(i + 20), 3.2, "#e0603f")
  }
}

fn bush(brush: Brush, i: Int) {
  size = 17.0 + 9.0 * scatter(i)
  brush.oval(0.0, -9.0, 34.0, size, if i % 2 == 0 { "#4f8444" } else { "#588e49" })
}

fn cottage(brush: Brush) {
  brush.box(-66.0, -72.0, 132.0, 72.0, "#f7ecd4")
  brush.box(30.0, -136.0, 16.0, 40.0, "#a9604a")
  brush.shape(
    [point(-78.0, -68.0), point(-52.0, -120.0), point(52.0, -120.0), point(78.0, -68.0)],
    "#c69b52",
  )
  for x in [-48.0, 26.0] { brush.box(x, -58.0, 22.0, 20.0, "#56707f") }
  brush.box(-11.0, -54.0, 22.0, 54.0, "#a8432f")
}

fn sheep(brush: Brush) {
  brush.oval(0.0, 0.0, 24.0, 3.5, "rgb(40 70 20 / 0.25)")
  for x in [-13.0, -7.0, 8.0, 13.0] { brush.box(x, -12.0, 2.8, 12.0, "#3d342d") }
  brush.oval(0.0, -22.0, 23.0, 14.0, "#fbf7ea")
  brush.oval(-23.0, -27.0, 6.5, 8.0, "#3d342d")
  brush.oval(-23.0, -32.0, 11.0, 2.4, "#3d342d")
  brush.oval(-23.0, -35.0, 5.5, 3.5, "#fbf7ea")
}
