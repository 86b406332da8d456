// The roller's surface, as bands that are painted in red and cream gores so that its spin shows.
import math { tau }
import ../rules/pose { Pose }
import ../rules/roller { Roller }
import ../rules/units { meters }
import ./brush { Brush }
import ./camera { Place }
import ./land { water }

// The bands are numbered from the far tip to the near one.
pub fn band_count(roller: Roller) -> Int { 2 * roller.pieces() }

const facets = 40
const facets_in_gore = 5
const sunlight = Place { x: -0.42, y: 0.72, z: 0.55 }

// One of the circles that the bands lie between, in meters.
pub data Ring { z: F64, radius: F64 }

pub fn ring(roller: Roller, number: Int) -> Ring {
  (gap, radius) = roller.corner(number)
  Ring { z: meters(gap) / 2.0, radius: meters(radius) }
}

pub fn paint_band(brush: Brush, roller: Roller, pose: Pose, band: Int) {
  (far, near) = (ring(roller, band), ring(roller, band + 1))
  taper = (far.radius - near.radius).atan2(near.z - far.z)
  for facet in 0..facets {
    (from, to) = (bearing(pose, facet), bearing(pose, facet + 1))
    middle = (from + to) / 2.0
    normal = Place { x: middle.cos() * taper.cos(), y: middle.sin() * taper.cos(), z: taper.sin() }
    if not brush.camera.faces(on_ring(pose, far, middle), normal) { continue }

    corners = [(far, from), (far, to), (near, to), (near, from)].map(
      ((ring, at)) => on_ring(pose, ring, at)
    )
    paint_above_water(brush, corners, paintwork(facet, normal.dot(sunlight)))
  }

  if band == band_count(roller) - 1 { paint_tip(brush, pose, near) }
}

fn paint_tip(brush: Brush, pose: Pose, tip: Ring) {
  rim = List.filled_by(facets, facet => on_ring(pose, tip, bearing(pose, facet)))
  brush.face(rim, "#e2b04a")
  brush.wire([rim[0], rim[facets / 2]], "#8a6420", 1.5)
}

// Rolling up the lane turns it clockwise.
fn bearing(pose: Pose, facet: Int) -> F64 { tau * F64(facet) / F64(facets) - pose.angle }

fn on_ring(pose: Pose, ring: Ring, bearing: F64) -> Place {
  Place {
    x: pose.x + ring.radius * bearing.cos(),
    y: pose.y + ring.radius * bearing.sin(),
    z: ring.z,
  }
}

// What's under the water is hidden from the farmer, and shows from the side.
fn paint_above_water(brush: Brush, corners: [Place], color: Str) {
  surface = water - brush.camera.swing
  if corners.all(corner => corner.y < surface) { return }
  brush.face(corners.map(corner => Place { ..corner, y: max(corner.y, surface) }), color)
}

fn paintwork(facet: Int, light: F64) -> Text {
  if facet / facets_in_gore % 2 == 0 {
    "hsl(8 66% {(39.0 + 15.0 * light).round()}%)"
  } else {
    "hsl(42 62% {(74.0 + 20.0 * light).round()}%)"
  }
}
