// The two things that can be set at each trestle.
import ./lanes { Layout, Plan, is_height_fixed }
import ./rails { TrestleIndex, highest_rail, lowest_rail, narrowest_gap, widest_gap }

pub table Dial | title: Str | least: Int    | most: Int {
  height       | "Height"   | lowest_rail   | highest_rail
  gap          | "Gap"      | narrowest_gap | widest_gap
}

// The setting is in centimeters.
pub fn Dial.setting(self, layout: Layout, index: TrestleIndex) -> Int {
  trestle = layout.rails.trestles[index]
  if self == :height { trestle.height } else { trestle.gap }
}

pub fn Dial.is_fixed(self, plan: Plan, index: TrestleIndex) -> Bool {
  if self == :height { is_height_fixed(index) } else { plan.fixed_gaps.has(index) }
}

// A dial that's set too far stays at its limit.
pub fn Dial.set(self, edit layout: Layout, index: TrestleIndex, cm: Int) {
  claim @setting(layout, index) == cm.clamp(@least, @most)
  claim layout.roller == old layout.roller and layout.shelved == old layout.shelved
  claim every dial: Dial {
    every other: TrestleIndex {
      (dial == self and other == index)
        or dial.setting(layout, other) == dial.setting(old layout, other)
    }
  }

  edit trestle = layout.rails.trestles[index]
  match self {
    :height => trestle.height = cm.clamp(lowest_rail, highest_rail)
    :gap => trestle.gap = cm.clamp(narrowest_gap, widest_gap)
  }
}
