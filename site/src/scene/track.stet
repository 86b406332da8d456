// The rails, their legs and the roller. The rails pass in front of the roller's middle and behind
// its tip, so all are cut into small parts, and those are painted from the far side to the near.
import ../rules/pose { Pose }
import ../rules/rails { Rails, trestle_count, trestle_spacing }
import ../rules/trial { Trial }
import ../rules/units { lane_length, meters }
import ./brush { Brush, scatter }
import ./camera { Place }
import ./land { water }
import ./roller_bands { band_count, paint_band, ring }

type Part = band(Int) | rail(Place, Place) | leg(Place, is_stone: Bool)

// These are in centimeters. The rails run on level past each end, where they never hold the roller.
const piece_length = 10
const overhang = 30

const rail_depth = 0.06

pub fn paint(brush: Brush, trial: Trial, pose: Pose, calm: F64) {
  roller = trial.run.course.roller
  paint_bale(brush, trial)

  var parts = rail_parts(trial, -1.0) + rail_parts(trial, 1.0)
  for band in 0..band_count(roller) {
    parts.push(((ring(roller, band).z + ring(roller, band + 1).z) / 2.0, :band(band)))
  }

  parts.sort_with((a, b) => a.0 < b.0)
  for (_, part) in parts {
    match part {
      :band(band) => paint_band(brush, roller, pose, band)
      :rail(from, to) => paint_rail(brush, from, to)
      :leg(top, is_stone) => paint_leg(brush, top, is_stone)
    }
  }

  paint_splash(brush, pose, F64(roller.waist()) / 100.0, calm)
}

// The top inner edge of a rail, which is what the roller touches. `side` is 1 for the near rail.
pub fn rail_edge(rails: Rails, along: Int, side: F64) -> Place {
  mark = along.clamp(0, lane_length)
  Place {
    x: F64(along) / 100.0,
    y: meters(rails.height_at(mark)),
    z: side * meters(rails.gap_at(mark)) / 2.0,
  }
}

// Each part comes with its z.
fn rail_parts(trial: Trial, side: F64) -> List<(F64, Part)> {
  rails = trial.run.course.rails
  var parts = List<(F64, Part)>()
  for i in 0..trestle_count {
    top = rail_edge(rails, i * trestle_spacing, side)
    parts.push((top.z - 0.1, :leg(top, trial.plan.fixed_gaps.has(i))))
  }

  for along in -overhang..lane_length + overhang by piece_length {
    (from, to) = (rail_edge(rails, along, side), rail_edge(rails, along + piece_length, side))
    parts.push(((from.z + to.z) / 2.0, :rail(from, to)))
  }

  parts
}

fn paint_rail(brush: Brush, from: Place, to: Place) {
  outward = Place { x: 0.0, y: 0.0, z: 0.06.copysign(from.z) }
  front = if from.z > 0.0 { outward } else { outward * 0.0 }
  down = Place { x: 0.0, y: -rail_depth, z: 0.0 }
  brush.face([from, to, to + outward, from + outward], "#aeb9c2")
  brush.face([from + front, to + front, to + front + down, from + front + down], "#2f3a44")
}

fn paint_leg(brush: Brush, top: Place, is_stone: Bool) {
  foot = Place { ..top, y: water }
  brush.stand(foot, () => brush.oval(0.0, 0.0, 15.0, 3.0, "rgb(255 255 255 / 0.25)"))
  (half, lit, shaded) = if is_stone {
    (0.13, "#d6d6d0", "#a3a5a2")
  } else {
    (0.04, "#a8763f", "#7a522b")
  }

  head = Place { ..top, y: top.y - rail_depth }
  for (reach, color) in [(-half, lit), (half, shaded)] {
    aside = Place { x: reach, y: 0.0, z: 0.0 }
    brush.face([head, head + aside, foot + aside, foot], color)
  }
}

// A stack of straw bales stands in the brook, where the roller's waist arrives.
fn paint_bale(brush: Brush, trial: Trial) {
  left = F64(lane_length + trial.run.course.roller.waist()) / 100.0
  for layer in 0..4 {
    bottom = water + 0.45 * F64(layer)
    corner = Place { x: left, y: bottom, z: 0.45 }
    up = Place { x: 0.0, y: 0.43, z: 0.0 }
    (along, across) = (Place { x: 0.34, y: 0.0, z: 0.0 }, Place { x: 0.0, y: 0.0, z: -0.9 })
    top = corner + up
    brush.face([top, top + along, top + along + across, top + across], "#f3db8a")
    brush.face([corner, top, top + across, corner + across], "#e3c165")
    brush.face([corner, top, top + along, corner + along], "#cda648")
    for part in [0.25, 0.75] {
      brush.wire([corner + across * part, top + across * part], "#a37d2c", 1.0)
    }
  }
}

// The spray rises as the roller goes into the brook, and then falls back.
fn paint_splash(brush: Brush, pose: Pose, waist: F64, calm: F64) {
  depth = (water - (pose.y - waist)) / (waist / 2.0)
  if depth <= 0.0 or calm >= 1.0 { return }
  brush.stand(Place { x: pose.x, y: water, z: 0.0 }, () => {
    for i in 0..36 {
      aside = (45.0 + 55.0 * scatter(i)) * (if i % 2 == 0 { 1.0 } else { -1.0 })
      height = scatter(i + 70) * aside.abs() * depth * (1.0 - calm * calm)
      brush.disk(
        aside,
        -height,
        2.0 + 3.5 * scatter(i + 40),
        if i % 3 == 0 { "#8fcbe0" } else { "#e4f5fb" },
      )
    }
  })
}
