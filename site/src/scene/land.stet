// The hill. The rails stand in a walled cutting with a brook at the bottom, since the roller's
// waist needs somewhere to sink to. The near bank hides that from the farmer.
import ../rules/lanes { Plan }
import ../rules/motion { water_level }
import ./brush { Brush, point, scatter }
import ./camera { Place }

// The edges of the cutting, and of the world, in meters.
pub const bank = 1.5
const foot = -1.1
const head = 8.1
pub const brow = -6.0
const far_left = -16.0
pub const crest = 14.0

pub const water: F64 = F64(water_level) / 100.0

const coping = "#cfc4a8"

pub data Hill { rise: F64 }

// The hill climbs with the lane's ribbons.
pub fn Hill.new(plan: Plan) -> Hill {
  Hill { rise: F64(plan.posts.map(post => post.ribbon).max() else 0) / 100.0 }
}

// The place on the turf. The slope eases off far from the lane, and the far field tips toward us.
pub fn Hill.at(self, x: F64, z: F64) -> Place {
  slope = @rise / 7.0 * 14.0 * (x / 14.0).tanh()
  field = max(-z - bank, 0.0) * (0.1 + 0.03 * (x * 0.5).sin())
  Place { x, y: slope + field - 0.14, z }
}

pub fn paint_far_side(brush: Brush, hill: Hill) {
  for stripe in 0..6 {
    z = brow + 0.75 * F64(stripe)
    patch(
      brush,
      hill,
      far_left,
      crest,
      z,
      z + 0.75,
      if stripe % 2 == 0 { "#8dbb58" } else { "#82b250" },
    )
  }

  patch(brush, hill, head, crest, -bank, bank, "#8dbb58")
  brook(brush)
  wall(brush, hill, hill.at(foot, -bank), hill.at(head, -bank), 19, 66.0)
  wall(brush, hill, hill.at(head, -bank), hill.at(head, bank), 6, 57.0)
  patch(brush, hill, foot, head, -bank - 0.14, -bank, coping)
  patch(brush, hill, head, head + 0.2, -bank - 0.14, bank, coping)
}

// The near bank fades as the camera comes round, and leaves the hill cut open.
pub fn paint_near_side(brush: Brush, hill: Hill) {
  swing = brush.camera.swing
  brush.faded(swing * 4.0, () => section(brush, hill))
  brush.faded(1.6 - 2.0 * swing, () => {
    patch(brush, hill, far_left, foot, -bank, bank, "#86b653")
    patch(brush, hill, far_left, crest, bank, 9.0, "#7aab49")
    patch(brush, hill, foot, head + 0.2, bank, bank + 0.14, coping)
    patch(brush, hill, far_left, crest, 2.15, 3.45, "#dcc08a")
    patch(brush, hill, far_left, crest, 2.7, 2.9, "#a9b566")
    for i in 0..110 { tuft(brush, hill, i) }
  })
}

fn patch(brush: Brush, hill: Hill, left: F64, right: F64, far: F64, near: F64, color: Str) {
  brush.face(edge(hill, left, right, far) + edge(hill, right, left, near), color)
}

fn edge(hill: Hill, from: F64, to: F64, z: F64) -> List<Place> {
  List.filled_by(47, i => hill.at(from + (to - from) * F64(i) / 46.0, z))
}

fn brook(brush: Brush) {
  corners = [(foot, -bank), (head, -bank), (head, bank), (foot, bank)]
  brush.face(corners.map(((x, z)) => Place { x, y: water, z }), "#4f8fa3")
}

// Builds a wall down to the water, from the turf between two corners of the cutting.
fn wall(brush: Brush, hill: Hill, from: Place, to: Place, stones: Int, lightness: F64) {
  brush.face([from, to, Place { ..to, y: water }, Place { ..from, y: water }], "#766d5b")
  for course in 0..8 {
    for stone in 0..=stones {
      start = F64(stone) - 0.5 * F64(course % 2)
      (left, right) = (max(start + 0.03, 0.0), min(start + 0.97, F64(stones)))
      if left >= right { continue }

      depth = 0.21 * F64(course)
      corners = [(left, depth), (right, depth), (right, depth + 0.185), (left, depth + 0.185)]
      shade = lightness + 7.0 * scatter(course * 31 + stone) - 2.2 * F64(course)
      brush.face(
        corners.map(
          ((along, down)) => under_turf(hill, from + (to - from) * (along / F64(stones)), down)
        ),
        "hsl(42 17% {shade.round()}%)",
      )
    }
  }
}

// The courses follow the slope, which helps the rails to look as if they climb.
fn under_turf(hill: Hill, place: Place, depth: F64) -> Place {
  Place { ..place, y: max(hill.at(place.x, place.z).y - depth, water) }
}

// The earth under the near bank, and the brook's water, as if they'd been sliced.
fn section(brush: Brush, hill: Hill) {
  bed = water - 0.4
  hollow = [Place { x: foot, y: bed, z: bank }, Place { x: head, y: bed, z: bank }]
  depths = [Place { x: crest, y: -9.0, z: bank }, Place { x: far_left, y: -9.0, z: bank }]
  (below, above) = (edge(hill, far_left, foot, bank), edge(hill, head, crest, bank))
  brush.face(below + hollow + above + depths, "#7d5d41")
  brush.wire(below, "#6b9c3f", 5.0)
  brush.wire(above, "#6b9c3f", 5.0)

  surface = [Place { x: head, y: water, z: bank }, Place { x: foot, y: water, z: bank }]
  brush.faded(0.85, () => brush.face(hollow[..] + surface, "#5b9fb5"))
}

fn tuft(brush: Brush, hill: Hill, i: Int) {
  z = if i % 2 == 0 { 1.7 + 0.4 * scatter(i) } else { 3.5 + 1.3 * scatter(i) }
  brush.stand(hill.at(-2.0 + 14.0 * scatter(i + 500), z), () => {
    brush.line([point(-4.0, -7.0), point(0.0, 0.0), point(0.5, -10.0)], "#5d9138", 1.2)
    brush.line([point(0.0, 0.0), point(5.0, -7.0)], "#5d9138", 1.2)
    if i % 3 == 0 {
      brush.disk(0.5, -10.0, 2.2, if i % 9 == 0 { "#e2543f" } else { "#fff8dc" })
    }
  })
}
