// A lane and its layout as a short text for a link, such as "mill.cone.0_10.4_35" and so on, with a
// height and a gap for each trestle. A roller of your own is written as "own_200_60_47_34_20_7".
import ./lanes { Lane, Layout }
import ./rails { Gap, Height, Trestle, trestle_count }
import ./roller { Roller, stock }
import ./shape { Shape }

pub fn write(lane: Lane, layout: Layout) -> Text {
  trestles = layout.rails.trestles.map(trestle => "{trestle.height}_{trestle.gap}")
  "{lane.name}.{name(layout.roller)}.{trestles.join(".")}"
}

// A link can't get round a lane's rules.
pub fn read(text: Str) -> (Lane, Layout)? {
  parts = text.split('.').list()
  if parts.size != 2 + trestle_count { return none }

  lane = try Lane.from_name(parts[0])
  var layout = Layout { ..lane.plan().start, roller: try read_roller(parts[1]) }
  for i in 0..trestle_count { layout.rails.trestles[i] = try read_trestle(parts[2 + i]) }
  (lane, lane.plan().admit(layout))
}

table name(roller: Roller) -> Text {
  :cone       => "cone"
  :lemon      => "lemon"
  :top        => "top"
  :spindle    => "spindle"
  :log        => "log"
  :own(shape) => "own_{shape.width}_{shape.radii.map(radius => "{radius}").join("_")}"
}

fn read_roller(text: Str) -> Roller? {
  sizes = text.strip_prefix("own_") else return stock.first_where(roller => name(roller) == text)
  [width, a, b, c, d, e] = sizes.split('_').list().map(size => size.to_int()) else return none
  Roller.own(try Shape.of_sizes(try width, [try a, try b, try c, try d, try e]))
}

fn read_trestle(text: Str) -> Trestle? {
  (height, some(gap)) = text.cut('_') else return none
  Trestle { height: try Height.of(try height.to_int()), gap: try Gap.of(try gap.to_int()) }
}
