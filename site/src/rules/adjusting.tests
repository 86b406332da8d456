import ./dials { Dial }
import ./lanes { Lane, Layout, Plan }
import ./posts { Post }
import ./rails { Rails, TrestleIndex }

fn adjusted(layout: Layout, dial: Dial, index: TrestleIndex, cm: Int) -> Layout {
  var next = layout
  dial.set(edit next, index, cm)
  next
}

fn is_kept(lane: Lane, layout: Layout, next: Layout, seconds: F64) -> Bool {
  is_same_so_far(Trial(lane.plan(), layout), Trial(lane.plan(), next), seconds)
}

// This is on the first lane as it's found, just after the roller gets to `mark`.
fn is_kept_at(mark: Int, dial: Dial, index: TrestleIndex, cm: Int) -> Bool {
  plan = Lane.orchard.plan()
  seconds = Trial(plan, plan.start).run.instants[mark].seconds + 0.001
  is_kept(:orchard, plan.start, adjusted(plan.start, dial, index, cm), seconds)
}

test "a change ahead keeps the run, even one that will drop the roller" {
  expect is_kept_at(240, :height, 7, 40) and is_kept_at(240, :gap, 4, 280)
}

test "it's too late once the roller touches the rails that the trestle moves" {
  expect is_kept_at(595, :height, 7, 29) and not is_kept_at(605, :height, 7, 29)

  // Steep rails meet it well ahead of its axle.
  expect is_kept_at(190, :height, 3, 13) and not is_kept_at(190, :height, 3, 80)
}

test "no change under or behind the roller keeps the run" {
  for (dial, index, cm) in [
    (Dial.height, 3, 13), (:height, 3, 11), (:gap, 3, 87), (:gap, 3, 89), (:gap, 3, 280),
    (:height, 1, 3), (:height, 1, 80), (:gap, 0, 11), (:gap, 0, 280),
  ] {
    expect (dial, index, cm, is_kept_at(290, dial, index, cm)) == (dial, index, cm, false)
  }
}

test "a roller that's coming home has already been over the rails in front of it" {
  layout = adjusted(Lane.orchard.plan().start, :height, 4, 60)
  run = Trial(Lane.orchard.plan(), layout).run
  home = run.instants.last_where(now => now.mark == 250) else panic("it never got there")
  expect home.leg == :returning
  expect not is_kept(:orchard, layout, adjusted(layout, :height, 1, 3), home.seconds)
  expect is_kept(:orchard, layout, adjusted(layout, :height, 6, 3), home.seconds)
}

test "a roller that's falling can't be saved by closing its hole" {
  layout = adjusted(Lane.orchard.plan().start, :gap, 3, 210)
  falling = Trial(Lane.orchard.plan(), layout).run.seconds() - 0.1
  expect not is_kept(:orchard, layout, adjusted(layout, :gap, 3, 200), falling)
  expect is_kept(:orchard, layout, adjusted(layout, :gap, 7, 200), falling)
}

// The rails flare after the second trestle, so at 1.05 m the roller is still leaning on that one.
test "a post that would go out ends the run, though the roller's path is the same" {
  plan = Plan { ..Lane.orchard.plan(), posts: [Post { mark: 105, ribbon: 4 }] }
  level = adjusted(adjusted(plan.start, :gap, 2, 200), :height, 2, 4)
  (watched, next) = (Trial(plan, level), Trial(plan, adjusted(level, :height, 2, 3)))
  expect watched.run.instants[..108] == next.run.instants[..108]
  expect is_same_so_far(watched, next, watched.run.instants[104].seconds)
  expect not is_same_so_far(watched, next, watched.run.instants[106].seconds)
}

type Nudge = Int where -100 <= it <= 100

// No roller's waist is over 75 cm, and it may be a centimeter past its last instant.
test "a change that the roller hasn't come within reach of always keeps the run" (
  rails: Rails,
  dial: Dial,
  index: TrestleIndex,
  nudge: Nudge,
) {
  set_time_limit(120s)
  var layout = Layout { rails, roller: each(:top, :spindle) }

  // Few random rails would get it going.
  layout.rails.trestles[0].gap = 10
  layout.rails.trestles[1].height = -30
  run = Trial(Lane.orchard.plan(), layout).run
  near = run.instants.find_where(now => now.mark + 76 >= (index - 1) * 100) else run.instants.size
  if near < 2 { return }
  seconds = (run.instants[near - 2].seconds + run.instants[near - 1].seconds) / 2.0
  next = adjusted(layout, dial, index, dial.setting(layout, index) + nudge)
  expect is_kept(:orchard, layout, next, seconds)
}
