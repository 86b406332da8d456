// What the farmer makes of it. He only sees the rails, so he goes by how far they've climbed.
import ./pose { Pose }
import ./run { Run }
import ./units { centimeters, lane_length }

pub table Mood | remark: Str {
  scornful     | "Roll uphill? Nothing rolls uphill. Not on my land."
  waiting      | "Go on, then."
  unimpressed  | "Downhill. Well, my turnips can do that."
  puzzled      | "Hang on. It's going the wrong way."
  baffled      | "That's uphill, that is!"
  shaken       | "Forty years I've farmed this hill…"
  astounded    | "Martha! Come and look at this!"
  converted    | "Well, I'll be blowed. It rolled uphill!"
  relieved     | "Ha! Back it comes."
  smug         | "There. It just sits there, like it should."
  splashed     | "Mind my brook!"
}

pub fn mood(run: Run, pose: Pose, is_released: Bool) -> Mood {
  // He only says that it's coming back, or is in the brook, or got to the top, if that's so.
  claim if result == :relieved {
    any now in run.instants { run.last().mark < now.mark }
  }

  claim (result == :splashed) == (is_released and pose.now.seat is none)
  claim if result == :converted { pose.now.mark == 700 and run.climb(pose.now) > 0 }

  if not is_released { return :scornful }
  if pose.now.seat is none { return :splashed }
  if run.ending() == :stuck { return :smug }

  climb = centimeters(run.climb(pose.now))
  if pose.now.mark == lane_length and climb >= 3.0 { return :converted }
  if pose.now.leg != :outward and run.ending() == :fell_short {
    return if run.last().mark < run.furthest().mark { :relieved } else { :smug }
  }

  by_climb(climb.floor().to_int_clamped())
}

table by_climb(cm: Int) -> Mood {
  -3..=2  => :waiting
  3..=9   => :puzzled
  10..=19 => :baffled
  20..=33 => :shaken
  else    => if cm < 0 { :unimpressed } else { :astounded }
}

// This goes from 0 to 1 as the roller climbs.
pub fn bafflement(run: Run, pose: Pose) -> F64 {
  if pose.now.seat is none { return 0.0 }
  (centimeters(run.climb(pose.now)) / 28.0).clamp(0.0, 1.0)
}
