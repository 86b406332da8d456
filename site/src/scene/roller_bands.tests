import ../rules/samples { Wish }

test "a roller of your own is painted with a ring at each of its radii" (wish: Wish) {
  shape = wish.shape()
  roller = Roller.own(shape)
  rings = List.filled_by(band_count(roller) + 1, number => ring(roller, number))
  for i in -4..=4 {
    expect rings.has(Ring {
      z: F64(shape.width * i) / 800.0,
      radius: F64(shape.radii[i.abs()]) / 100.0,
    })
  }
}
