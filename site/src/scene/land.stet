// The hill. The rails stand in a walled cutting with a brook at the bottom, since the roller's
// waist needs somewhere to sink to. The near bank hides that from the farmer.
import ../rules/lanes { Plan }
import ../rules/motion { water_level }
import ./brush { Brush, point, scatter }
import ./camera { Place }

// The edges of the cutting, and of the world, in meters.
pub const bank = 1.5
const foot = -1.1
const head = 8.1
const brow = -6.0
const far_left = -16.0
const far_right = 30.0

pub const water: F64 = F64(water_level) / 100.0

pub data Hill { rise: F64 }

// The hill climbs with the lane's ribbons.
pub fn Hill.new(plan: Plan) -> Hill {
  Hill { rise: F64(plan.posts.map(post => post.ribbon).max() else 0) / 100.0 }
}

// The place on the turf. The slope eases off far from the lane, and the far field tips toward us.
pub fn Hill.at(self, x: F64, z: F64) -> Place {
  slope = @rise / 7.0 * 14.0 * (x / 14.0).tanh()
  beyond = 0.9 * (max(x - head, 0.0) / 7.0).tanh()
  field = max(-z - bank, 0.0) * (0.13 + 0.03 * (x * 0.5).sin())
  Place { x, y: slope + beyond + field - 0.14, z }
}

pub fn paint_far_side(brush: Brush, hill: Hill) {
  for stripe in 0..6 {
    z = brow + 0.75 * F64(stripe)
    patch(
      brush,
      hill,
      far_left,
      far_right,
      z,
      z + 0.75,
      if stripe % 2 == 0 { "#8dbb58" } else { "#82b250" },
    )
  }

  patch(brush, hill, head, far_right, -bank, bank, "#8dbb58")
  brook(brush)
  side_wall(brush, hill)
  head_wall(brush, hill)
}

// The near bank fades as the camera comes round, and leaves the hill cut open.
pub fn paint_near_side(brush: Brush, hill: Hill) {
  swing = brush.camera.swing
  brush.faded(swing * 4.0, () => section(brush, hill))
  brush.faded(1.6 - 2.0 * swing, () => {
    patch(brush, hill, far_left, foot, -bank, bank, "#86b653")
    patch(brush, hill, far_left, far_right, bank, 9.0, "#7aab49")
    patch(brush, hill, foot, head, bank, bank + 0.14, "#cfc4a8")
    patch(brush, hill, far_left, far_right, 2.15, 3.45, "#dcc08a")
    patch(brush, hill, far_left, far_right, 2.7, 2.9, "#a9b566")
    for i in 0..110 { tuft(brush, hill, i) }
  })
}

fn patch(brush: Brush, hill: Hill, left: F64, right: F64, far: F64, near: F64, color: Str) {
  brush.face(edge(hill, left, right, far) + edge(hill, right, left, near), color)
}

fn edge(hill: Hill, from: F64, to: F64, z: F64) -> List<Place> {
  List.filled_by(47, i => hill.at(from + (to - from) * F64(i) / 46.0, z))
}

fn brook(brush: Brush) {
  corners = [(foot, -bank), (head, -bank), (head, bank), (foot, bank)]
  brush.face(corners.map(((x, z)) => Place { x, y: water, z }), "#4f8fa3")
}

fn side_wall(brush: Brush, hill: Hill) {
  bottom = [Place { x: head, y: water, z: -bank }, Place { x: foot, y: water, z: -bank }]
  brush.face(edge(hill, foot, head, -bank) + bottom, "#8a806c")
  for course in 0..8 {
    for stone in 0..20 { wall_stone(brush, hill, course, stone) }
  }

  patch(brush, hill, foot, head, -bank - 0.14, -bank, "#cfc4a8")
}

// The courses follow the slope, which helps the rails to look as if they climb.
fn wall_stone(brush: Brush, hill: Hill, course: Int, stone: Int) {
  start = foot + 0.48 * (F64(stone) - 0.5 * F64(course % 2))
  (left, right) = (max(start + 0.02, foot), min(start + 0.46, head))
  depth = 0.02 + 0.21 * F64(course)
  corners = [(left, depth), (right, depth), (right, depth + 0.18), (left, depth + 0.18)]
  lightness = 66.0 + 7.0 * scatter(course * 31 + stone) - 2.2 * F64(course)
  brush.face(
    corners.map(((x, down)) => Place { x, y: max(hill.at(x, -bank).y - down, water), z: -bank }),
    "hsl(42 17% {lightness.round()}%)",
  )
}

fn head_wall(brush: Brush, hill: Hill) {
  (far, near) = (hill.at(head, -bank), hill.at(head, bank))
  brush.face([far, near, Place { ..near, y: water }, Place { ..far, y: water }], "#7f7663")
}

// The earth under the near bank, and the brook's water, as if they'd been sliced.
fn section(brush: Brush, hill: Hill) {
  bed = water - 0.28
  hollow = [Place { x: foot, y: bed, z: bank }, Place { x: head, y: bed, z: bank }]
  depths = [Place { x: far_right, y: -9.0, z: bank }, Place { x: far_left, y: -9.0, z: bank }]
  (below, above) = (edge(hill, far_left, foot, bank), edge(hill, head, far_right, bank))
  brush.face(below + hollow + above + depths, "#7d5d41")
  brush.wire(below, "#6b9c3f", 5.0)
  brush.wire(above, "#6b9c3f", 5.0)

  surface = [Place { x: head, y: water, z: bank }, Place { x: foot, y: water, z: bank }]
  brush.faded(0.85, () => brush.face(hollow[..] + surface, "#5b9fb5"))
}

fn tuft(brush: Brush, hill: Hill, i: Int) {
  z = if i % 2 == 0 { 1.7 + 0.4 * scatter(i) } else { 3.5 + 1.3 * scatter(i) }
  brush.stand(hill.at(-1.5 + 12.0 * scatter(i + 500), z), () => {
    brush.line([point(-4.0, -7.0), point(0.0, 0.0), point(0.5, -10.0)], "#5d9138", 1.2)
    brush.line([point(0.0, 0.0), point(5.0, -7.0)], "#5d9138", 1.2)
    if i % 3 == 0 {
      brush.disk(0.5, -10.0, 2.2, if i % 9 == 0 { "#e2543f" } else { "#fff8dc" })
    }
  })
}
