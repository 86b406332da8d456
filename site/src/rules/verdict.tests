import ./lanes { Lane, Layout }
import ./link
import ./rails { Rails }

fn as_found(lane: Lane) -> Text {
  said = verdict(Trial(lane.plan(), lane.plan().start))
  "{said.title}. {said.detail}"
}

fn on_link(text: Str) -> Text {
  (lane, layout) = link.read(text) else panic("the link can't be read")
  said = verdict(Trial(lane.plan(), layout))
  "{said.title}. {said.detail}"
}

test "each way of ending is explained" {
  expect as_found(:orchard)
    == "The farmer is baffled. The rails went up 28.0 cm. The center went down 20.2 cm."
  expect as_found(:tramway)
    .starts_with("It won't budge. It only starts if its center can go downhill.")
  expect as_found(:gate).starts_with("Post 2 didn't score. The roller ran out of energy at 3.22 m.")
  expect as_found(:postman)
    == "Post 3 didn't score. The roller passed it before its turn, and never came back to it."

  // The gap goes from 160 to 230 cm in the fourth meter, so it passes 200 at 3.571 m.
  expect as_found(:culvert)
    .starts_with("Into the brook. At 3.58 m the gap is more than the roller's 200 cm.")

  // The rails are at 7.5 cm, and the ribbon is at 12.
  expect as_found(:beacon)
    == "Post 1 didn't score. The rails were 4.5 cm below its ribbon. Raise them."

  // The center has sunk 7.9 cm, of which 7.4 is left as motion, on a radius of 37.5.
  expect as_found(:mill) == "Post 1 didn't score. It needs 60 rpm, and the roller had 23 rpm."
}

test "a wider roller is only suggested if there is one" {
  expect on_link("orchard.spindle.0_10.4_80.8_150.12_220.16_280.20_280.24_280.28_280")
    == "Into the brook. At 3.67 m the gap is more than the roller's 260 cm. Pinch the rails."
  expect as_found(:culvert).ends_with("200 cm. Pinch the rails, or take a wider roller.")
}

// It turns back at 6.84 m, where the rails are 24 + 0.84 × 19 = 39.96 cm up.
test "a climb that just misses Lofty isn't called high enough" {
  rails = Rails([0, 4, 8, 12, 16, 20, 24, 43], [10, 36, 62, 88, 114, 140, 166, 171])
  trial = Trial(Lane.orchard.plan(), Layout { rails })
  expect trial.plan.lofty_cm == 40 and not trial.earns(:lofty)
  expect verdict(trial).detail.starts_with("The rails went up 39.9 cm.")
}

test "any run on any lane has a verdict, which is good just when it wins" (
  lane: Lane,
  layout: Layout,
) {
  trial = Trial(lane.plan(), layout)
  expect (verdict(trial).title == "The farmer is baffled") == trial.earns(:uphill)
}
