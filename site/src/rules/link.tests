import ./samples { Wish, culvert_with, own_on_culvert }

test "a link gives back the lane, the rails and the roller in use" (lane: Lane, layout: Layout) {
  carried = Layout { ..layout, shelved: none }
  expect read(write(lane, layout)) == some((lane, lane.plan().admit(carried)))
}

test "a damaged link is refused" {
  good = write(:mill, Lane.mill.plan().start)
  expect read(good) is not none
  for (from, to) in [
    ("mill", "moon"), ("cone", "cube"), ("4_35", "81_35"), ("4_35", "4_9"), ("4_35", "4"),
    (".32_185", ""),
  ] {
    expect read(good.replace(from, to)) is none
  }
}

test "a link carries a roller of your own" (lane: Lane, wish: Wish) {
  layout = Layout { ..lane.plan().start, roller: :own(wish.shape()) }
  expect read(write(lane, layout)) == some((lane, layout))
}

test "a link gives a turned roller's width first, and then its radii from the waist out" {
  (lane, layout) = read(own_on_culvert) else panic("the link can't be read")
  expect layout.roller == :own(Shape { width: 230, radii: [72, 48, 30, 16, 6] })
  expect write(lane, layout) == own_on_culvert
}

test "a link is refused whole if its roller breaks a limit, or is damaged" {
  for roller in [
    "own_240_72_48_30_16_6", "own_200_60_34_47_20_7", "own_200_29_20_15_10_6",
    "own_200_60_47_34_20_5", "own_99_60_47_34_20_7", "own_200_60_47_34_20", "own", "own_",
    "own_261_30_6_6_6_6", "own_100_76_6_6_6_6", "own_200_60_47_34_20_7_7", "own_200_60_47_x_20_7",
    "own_200_60_9223372036854775807_34_20_7", "cone_200_60_47_34_20_7",
  ] {
    expect (roller, read(culvert_with(roller))) == (roller, none)
  }
}
