// One camera takes both views. It swings from the farmer's shoulder round to the side, and backs
// away as it goes, until there's no perspective left and heights can be compared.
import ../rules/pose { mix }

// A point of the picture, in pixels from its top left corner.
pub data Point { x: F64, y: F64 }
pub Point is vector

// A place in meters. x runs up the lane, y is height, and z comes across the lane toward us.
pub data Place { x: F64, y: F64, z: F64 }
pub Place is vector

pub fn Place.dot(self, other: Place) -> F64 { @x * other.x + @y * other.y + @z * other.z }

pub type Camera {
  pub readonly width: F64,
  pub readonly height: F64,
  pub readonly swing: F64,  // This is 0 in the farmer's view, and 1 from the side.
  pub readonly scale: F64,  // This is the pixels to a meter, at the target's distance.
  target: Place,
  right: Place,
  up: Place,
  back: Place,
  nearness: F64,  // This is one over the distance to the target.
}

// The farmer turns his head a little to follow the roller, which is `watched` meters up the lane.
pub fn Camera.new(width: F64, height: F64, swing: F64, watched: F64) -> Camera {
  (yaw, pitch) = (mix(0.96, 0.0, swing), mix(0.19, 0.0, swing))
  level = Place { x: yaw.cos(), y: 0.0, z: yaw.sin() }
  back = Place { x: -yaw.sin() * pitch.cos(), y: pitch.sin(), z: yaw.cos() * pitch.cos() }
  upright = Place { x: yaw.sin() * pitch.sin(), y: pitch.cos(), z: -yaw.cos() * pitch.sin() }

  // He leans on his gate, which makes the hill look steeper than it is.
  tilt = mix(0.075, 0.0, swing)
  Camera {
    width,
    height,
    swing,
    scale: mix(min(width / 5.6, height / 3.7), min(width / 9.0, height / 4.3), swing),
    target: Place { x: mix(1.1 + 0.22 * watched, 3.5, swing), y: mix(0.75, 0.05, swing), z: 0.0 },
    right: level * tilt.cos() - upright * tilt.sin(),
    up: upright * tilt.cos() + level * tilt.sin(),
    back,
    nearness: mix(1.0 / 9.0, 0.0, swing),
  }
}

pub fn Camera.project(self, place: Place) -> Point {
  offset = place - @target
  scale = @scale_at(place)
  Point { x: @width / 2.0 + offset.dot(@right) * scale, y: @height / 2.0 - offset.dot(@up) * scale }
}

// The pixels to a meter at this place. Ground that's behind the camera is held just in front of it,
// where it's out of the picture.
pub fn Camera.scale_at(self, place: Place) -> F64 {
  @scale / max(1.0 - (place - @target).dot(@back) * @nearness, 0.08)
}

// Whether a surface at `place` has its outside toward the camera.
pub fn Camera.faces(self, place: Place, normal: Place) -> Bool {
  normal.dot(@back - (place - @target) * @nearness) > 0.0
}
