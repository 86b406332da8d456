import ./lanes { Lane, Layout }
import ./link
import ./rails { Rails }

fn as_found(lane: Lane) -> Text {
  said = verdict(Trial(lane.plan(), lane.plan().start))
  "{said.title}. {said.detail}"
}

fn on_link(text: Str) -> Text {
  (lane, layout) = link.read(text) else panic("the link can't be read")
  said = verdict(Trial(lane.plan(), layout))
  "{said.title}. {said.detail}"
}

test "each way of ending is explained" {
  expect as_found(:orchard)
    == "The farmer is baffled. The rails went up 28.0 cm. The center went down 20.2 cm."
  expect as_found(:tramway)
    .starts_with("It won't budge. It only starts if its center can go downhill.")
  expect as_found(:gate).starts_with("Post 2 didn't score. The roller ran out of energy at 3.22 m.")
  expect as_found(:postman)
    == "Post 3 didn't score. The roller passed it before its turn, and never came back to it."

  // The gap goes from 160 to 230 cm in the fourth meter, so it passes 200 at 3.571 m.
  expect as_found(:culvert)
    .starts_with("Into the brook. At 3.58 m the gap is more than the roller's 200 cm.")

  // The rails are at 7.5 cm, and the ribbon is at 12.
  expect as_found(:beacon)
    == "Post 1 didn't score. The rails were 4.5 cm below its ribbon. Raise them."

  // The center has sunk 7.9 cm, of which 7.4 is left as motion, on a radius of 37.5.
  expect as_found(:mill) == "Post 1 didn't score. It needs 60 rpm, and the roller had 23 rpm."
}

test "a wider roller is only suggested if there is one" {
  expect on_link("orchard.spindle.0_10.4_80.8_150.12_220.16_280.20_280.24_280.28_280")
    == "Into the brook. At 3.67 m the gap is more than the roller's 260 cm. Pinch the rails."
  expect as_found(:culvert).ends_with("200 cm. Pinch the rails, or take a wider roller.")

  rails = "0_10.4_80.8_150.12_220.16_280.20_280.24_280.28_280"
  expect on_link("orchard.own_260_48_38_28_18_8.{rails}").ends_with("260 cm. Pinch the rails.")
  expect on_link("orchard.own_259_48_38_28_18_8.{rails}").ends_with("take a wider roller.")
}

test "a roller that won't budge is told that it can't sink, just if it sits on a flat stretch" {
  rails = "4_36.8_62.12_88.16_114.20_140.24_166.28_192"
  expect on_link("orchard.own_200_60_60_34_20_7.0_10.{rails}")
    == "It won't budge. It only starts if its center can go downhill. It sits on a flat stretch of its outline, and can't sink there. Taper that stretch on the lathe."

  // The first is flat further out, and the second further in.
  for start in ["own_200_60_34_34_20_7.0_36", "own_200_60_60_34_20_7.0_60"] {
    expect on_link("orchard.{start}.{rails}").ends_with("Spread the second trestle, or lower it.")
  }

  expect on_link("orchard.log.0_10.{rails}").ends_with("so take another roller.")
}

// The flat begins at a gap of 50 cm. On this slope it touches 15 cm ahead, where the gap is 52.
test "the verdict looks for a flat stretch where the roller touches, and not under its axle" {
  expect on_link("orchard.own_200_36_35_35_20_7.0_49.48_69.8_62.12_88.16_114.20_140.24_166.28_192")
    .contains("can't sink there")
}

// It turns back at 6.84 m, where the rails are 24 + 0.84 × 19 = 39.96 cm up.
test "a climb that just misses Lofty isn't called high enough" {
  rails = Rails([0, 4, 8, 12, 16, 20, 24, 43], [10, 36, 62, 88, 114, 140, 166, 171])
  trial = Trial(Lane.orchard.plan(), Layout { rails })
  expect trial.plan.lofty_cm == 40 and not trial.earns(:lofty)
  expect verdict(trial).detail.starts_with("The rails went up 39.9 cm.")
}

test "any run on any lane has a verdict, which is good just when it wins" (
  lane: Lane,
  layout: Layout,
) {
  trial = Trial(lane.plan(), layout)
  expect (verdict(trial).title == "The farmer is baffled") == trial.earns(:uphill)
}
