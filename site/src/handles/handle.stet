// What a handle sets: a trestle's height or gap, or one size of your own roller.
import ../history { Part }
import ../rules/dials { Dial }
import ../rules/lanes { Layout }
import ../rules/rails { TrestleIndex }
import ../rules/shape { Limit, Setting }

pub type Handle = trestle(Dial, TrestleIndex) | lathe(Setting)

pub fn Handle.part(self) -> Part {
  if self is :lathe(_) { :roller } else { :trestle }
}

// The setting is in centimeters.
pub fn Handle.setting(self, layout: Layout) -> Int {
  match self {
    :trestle(dial, index) => dial.setting(layout, index)
    :lathe(setting) => layout.own_or_copy().size(setting)
  }
}

// Gives the layout with this setting as near to `cm` as it can go. If a limit of the lathe's
// stopped it short, that comes too.
pub fn Handle.moved_to(self, cm: Int, layout: Layout) -> (Layout, Limit?) {
  match self {
    :trestle(dial, index) => {
      var next = layout
      dial.set(edit next, index, cm)
      (next, none)
    }
    :lathe(setting) => {
      :own(in_use) = layout.roller else return (layout, none)
      var shape = in_use
      limit = shape.turn(setting, cm)
      (layout.with_roller(:own(shape)), limit)
    }
  }
}
