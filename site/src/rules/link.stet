// A lane and its layout as a short text for a link, such as "mill.cone.0_10.4_35" and so on, with a
// height and a gap for each trestle.
import ./lanes { Lane, Layout }
import ./rails { Gap, Height, Trestle, trestle_count }
import ./roller { Roller }

pub fn write(lane: Lane, layout: Layout) -> Text {
  trestles = layout.rails.trestles.map(trestle => "{trestle.height}_{trestle.gap}")
  "{lane.name}.{layout.roller.name}.{trestles.join(".")}"
}

// A link can't get round a lane's rules.
pub fn read(text: Str) -> (Lane, Layout)? {
  parts = text.split('.').list()
  if parts.size != 2 + trestle_count { return none }

  lane = try Lane.from_name(parts[0])
  var layout = Layout { ..lane.plan().start, roller: try Roller.from_name(parts[1]) }
  for i in 0..trestle_count { layout.rails.trestles[i] = try read_trestle(parts[2 + i]) }
  (lane, lane.plan().admit(layout))
}

fn read_trestle(text: Str) -> Trestle? {
  (height, some(gap)) = text.cut('_') else return none
  Trestle { height: try Height.of(try height.to_int()), gap: try Gap.of(try gap.to_int()) }
}
