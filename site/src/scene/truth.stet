// What's drawn over the side view: the center's true path, and the circles that it rolled on.
import browser
import math { tau }
import ../rules/instant { Instant }
import ../rules/pose { Pose }
import ../rules/run { Run }
import ../rules/seat { Seat }
import ../rules/units { meters }
import ./brush { Brush }
import ./camera { Place }

const path_color = "#c2185b"
const ink = "#33291f"

// The scenery pales, so that the lines stand out.
pub fn paint_haze(brush: Brush) {
  camera = brush.camera
  brush.faded(
    camera.swing * 0.62,
    () => brush.box(0.0, 0.0, camera.width, camera.height, "#fffaf0"),
  )
}

pub fn paint(brush: Brush, run: Run, pose: Pose) {
  brush.faded(brush.camera.swing * 5.0 - 4.0, () => {
    past = run.instants[..pose.index + 1]
    path = past.map(center) + [Place { x: pose.x, y: pose.y, z: 0.0 }]
    level = meters(run.first().height)
    paint_drop(brush, path, level)
    paint_level(brush, level)
    for now in past {
      if now.mark % 100 == 0 and now.leg == :outward and now.seat is some(seat) {
        circle(brush, center(now), seat, "rgb(51 41 31 / 0.4)", 1.0)
      }
    }

    brush.wire(path, "#ffffff", 6.5)
    brush.wire(path, path_color, 3.5)
    paint_roller(brush, run, pose)
  })
}

fn center(now: Instant) -> Place {
  Place { x: F64(now.mark) / 100.0, y: meters(now.height), z: 0.0 }
}

// Shades the height that the center has given up, as far as it has gone.
fn paint_drop(brush: Brush, path: [Place], level: F64) {
  reach = path.map(place => place.x).max() else 0.0
  outward = path[..(path.find_where(place => place.x == reach) else 0) + 1]
  brush.faded(0.25, () => brush.face(outward + [Place { x: reach, y: level, z: 0.0 }], path_color))
}

fn paint_level(brush: Brush, level: F64) {
  brush.pen.set_line_dash([5, 6])
  brush.wire([Place { x: 0.0, y: level, z: 0.0 }, Place { x: 7.5, y: level, z: 0.0 }], ink, 1.2)
  brush.pen.set_line_dash(List<F64>())
}

// Shows the circle that it's rolling on now, and the spoke to the point where that meets the rail.
fn paint_roller(brush: Brush, run: Run, pose: Pose) {
  middle = Place { x: pose.x, y: pose.y, z: 0.0 }
  if pose.now.seat is some(seat) {
    contact = Place {
      x: F64(seat.contact) / 100.0,
      y: meters(run.course.rails.height_at(seat.contact)),
      z: 0.0,
    }

    circle(brush, middle, seat, "#ffffff", 4.0)
    circle(brush, middle, seat, ink, 1.8)
    brush.wire([middle, contact], ink, 1.8)
    dot(brush, contact, 3.0, ink)
  }

  dot(brush, middle, 4.5, path_color)
}

fn circle(brush: Brush, middle: Place, seat: Seat, color: Str, width: F64) {
  spot = brush.camera.project(middle)
  brush.pen.begin_path()
  brush.pen.arc(spot.x, spot.y, meters(seat.radius) * brush.camera.scale_at(middle), 0, tau)
  brush.outline(color, width)
}

fn dot(brush: Brush, place: Place, radius: F64, color: Str) {
  spot = brush.camera.project(place)
  brush.disk(spot.x, spot.y, radius + 1.5, "#ffffff")
  brush.disk(spot.x, spot.y, radius, color)
}
