test "a link gives back the lane and the layout" (lane: Lane, layout: Layout) {
  expect read(write(lane, layout)) == some((lane, lane.plan().admit(layout)))
}

test "a damaged link is refused" {
  good = write(:mill, Lane.mill.plan().start)
  expect read(good) is not none
  for (from, to) in [
    ("mill", "moon"), ("cone", "cube"), ("4_35", "81_35"), ("4_35", "4_9"), ("4_35", "4"),
    (".32_185", ""),
  ] {
    expect read(good.replace(from, to)) is none
  }
}
