import ./lanes { Lane }

fn heard_on(lane: Lane, seconds_a_frame: Int) -> List<Noise> {
  trial = Trial(lane.plan(), lane.plan().start)
  var heard = List<Noise>()
  for from in 0..30 by seconds_a_frame {
    heard.append(noises(trial, F64(from), F64(from + seconds_a_frame)))
  }

  heard
}

test "each noise is heard once, however long the frames are" {
  for seconds in [1, 3, 20] {
    expect heard_on(:orchard, seconds) == [:bell(0), :bell(1), :bell(2), :thud]
    expect heard_on(:culvert, seconds) == [:bell(0), :splash]
    expect heard_on(:tramway, seconds) == []
  }
}
