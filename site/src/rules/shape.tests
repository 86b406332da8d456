import math { pi }
import ./samples { Wish }

const cone = Shape { width: 200, radii: [60, 47, 34, 20, 7] }

fn turned(setting: Setting, cm: Int) -> (Shape, Limit?) {
  var shape = cone
  limit = shape.turn(setting, cm)
  (shape, limit)
}

test "the width stops where the wood runs out" {
  (shape, limit) = turned(:width, 260)
  expect shape == Shape { ..cone, width: 255 } and limit == :wood
  expect cone.liters() == 860 and shape.liters() == 1096
}

test "a radius stops at its neighbor's, and moves no other" {
  expect turned(:waist, 0) == (Shape { ..cone, radii: [47, 47, 34, 20, 7] }, some(:bulge))
  expect turned(:tip, 0) == (Shape { ..cone, radii: [60, 47, 34, 20, 6] }, some(:thin_tip))
  expect turned(:tip, 99) == (Shape { ..cone, radii: [60, 47, 34, 20, 20] }, some(:bulge))
}

test "a setting that just gets to a limit wasn't stopped by it" {
  expect turned(:waist, 75).1 is none and turned(:waist, 76).1 == :fat_waist
  expect turned(:width, 100).1 is none and turned(:width, Int.min_value()).1 == :narrow
}

test "the slimmest shape can be the widest, but no slimmer" {
  var shape = Shape { width: 200, radii: [30, 6, 6, 6, 6] }
  expect shape.turn(:width, Int.max_value()) == :wide and shape.width == 260
  expect shape.turn(:waist, 6) == :thin_waist and shape.radii[0] == 30
}

test "sizes that are far out of range are refused" {
  huge = Int.max_value()
  expect Shape.of_sizes(huge, [60, 47, 34, 20, 7]) is none
  expect Shape.of_sizes(200, [60, huge, -huge, 20, 7]) is none
}

test "the wood used is that of a stack of thin disks, rounded up" (wish: Wish) {
  shape = wish.shape()
  var liters = 0.0
  for disk in 0..4000 {
    (inner, outer) = (F64(shape.radii[disk / 1000]), F64(shape.radii[disk / 1000 + 1]))
    radius = inner + (outer - inner) * (F64(disk % 1000) + 0.5) / 1000.0
    liters += pi * radius.powi(2) * F64(shape.width) / 4000.0 / 1000.0
  }

  expect liters <= F64(shape.liters()) + 1e-9 and F64(shape.liters()) < liters + 1.001
}
