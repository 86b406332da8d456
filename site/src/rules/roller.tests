import ./samples { Wish }

test "each profile runs from its waist to its tip" (roller: Roller) {
  expect roller.radius_at(0) == roller.waist() * 10_000
  expect roller.radius_at(roller.width() * 10_000) == roller.tip() * 10_000
}

test "halfway out, the cone is straight, the lemon bulges and the top is hollow" {
  expect Roller.cone.radius_at(1_000_000) == 335_000
  expect Roller.lemon.radius_at(950_000) == 442_500
  expect Roller.top.radius_at(750_000) == 289_999
}

test "the spindle is a long, slim cone, and the log has no bulge" {
  expect Roller.spindle.radius_at(1_300_000) == 280_000
  expect Roller.log.radius_at(900_000) == 300_000
}

test "a roller spans a gap of exactly its width, and no more" {
  expect Roller.cone.spans(2_000_000) and not Roller.cone.spans(2_000_001)
}

test "the radius of gyration agrees with the textbook" {
  expect Roller.log.gyration().is_near(0.3 / 2.0.sqrt(), 1e-9)

  // For a cone with its point cut off, its square is 3/10 (R⁵ - r⁵) / (R³ - r³).
  squared = 0.3 * (0.6.powi(5) - 0.07.powi(5)) / (0.6.powi(3) - 0.07.powi(3))
  expect Roller.cone.gyration().is_near(squared.sqrt(), 1e-4)
}

const stepped = Roller.own(Shape { width: 200, radii: [60, 60, 34, 10, 10] })

test "a roller of your own runs straight between its five radii" {
  expect [0, 25, 50, 75, 100, 110, 150, 200].map(cm => stepped.radius_at(cm * 10_000))
    == [600_000, 600_000, 600_000, 470_000, 340_000, 292_000, 100_000, 100_000]
}

test "where two stretches meet, a roller sits on the outer one" {
  expect [49, 50, 149, 150, 200].map(cm => stepped.is_flat_at(cm * 10_000))
    == [true, false, false, true, true]
}

test "a turned roller's outline has a corner at each of its radii" (wish: Wish) {
  shape = wish.shape()
  outline = Roller.own(shape).outline()
  for i in -4..=4 {
    (along, radius) = (F64(shape.width * i) / 8.0, F64(shape.radii[i.abs()]))
    expect outline.has((along, radius)) and outline.has((along, -radius))
  }
}

test "a turned roller's radius of gyration is that of a stack of thin disks" (wish: Wish) {
  roller = Roller.own(wish.shape())
  expect roller.gyration().is_near(roller.sum_disks(), 2e-4)
}

test "a stock roller's copy has its radii to the nearest centimeter, with halves up" {
  expect stock.map(roller => roller.copy_shape()) == [
    Shape { width: 200, radii: [60, 47, 34, 20, 7] },
    Shape { width: 190, radii: [56, 53, 44, 30, 9] },
    Shape { width: 150, radii: [75, 49, 29, 15, 6] },
    Shape { width: 260, radii: [48, 38, 28, 18, 8] },
    Shape { width: 180, radii: [30, 30, 30, 30, 30] },
  ]
  expect stock.map(roller => roller.copy_shape().liters()) == [860, 1065, 716, 750, 509]
}

test "a copy of your own is exact" (wish: Wish) {
  expect Roller.own(wish.shape()).copy_shape() == wish.shape()
}
