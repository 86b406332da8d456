// The pair of rails, which run straight from each trestle to the next.
import ./units { Mark, microns_per_cm }

pub const trestle_count = 8

// These are in centimeters.
pub const trestle_spacing = 100
pub const lowest_rail = -30
pub const highest_rail = 80
pub const narrowest_gap = 10
pub const widest_gap = 280

pub type TrestleIndex = Int where 0 <= it < trestle_count
pub type Height = Int where lowest_rail <= it <= highest_rail
pub type Gap = Int where narrowest_gap <= it <= widest_gap

// A trestle holds both rails at one height, an equal way to each side of the lane's middle.
pub data Trestle { height: Height, gap: Gap }
pub data Rails { trestles: [Trestle; trestle_count] }

pub fn Rails.new(heights: [Height; trestle_count], gaps: [Gap; trestle_count]) -> Rails {
  var trestles = [Trestle { height: 0, gap: narrowest_gap }; trestle_count]
  for i in 0..trestle_count { trestles[i] = Trestle { height: heights[i], gap: gaps[i] } }
  Rails { trestles }
}

// How far the rails are above the foot of the hill, in micrometers.
pub fn Rails.height_at(self, mark: Mark) -> Int {
  claim lowest_rail * microns_per_cm <= result <= highest_rail * microns_per_cm

  span = span_of(mark)
  blend(@trestles[span].height, @trestles[span + 1].height, mark - span * trestle_spacing)
}

// How far apart the rails are, in micrometers.
pub fn Rails.gap_at(self, mark: Mark) -> Int {
  claim narrowest_gap * microns_per_cm <= result <= widest_gap * microns_per_cm

  span = span_of(mark)
  blend(@trestles[span].gap, @trestles[span + 1].gap, mark - span * trestle_spacing)
}

pub proof fn rails_rest_on_their_trestles(rails: Rails, index: TrestleIndex) {
  claim rails.height_at(index * trestle_spacing) == rails.trestles[index].height * microns_per_cm
  claim rails.gap_at(index * trestle_spacing) == rails.trestles[index].gap * microns_per_cm
}

// The rails run straight: a part of the way to the next trestle, they've made that part of the
// change.
pub proof fn rails_run_straight(rails: Rails, index: TrestleIndex, cm: Int) {
  require index < 7, 0 <= cm <= 100

  spec (from, to) = (rails.trestles[index], rails.trestles[index + 1])
  claim rails.height_at(index * 100 + cm)
    == from.height * 10_000 + (to.height - from.height) * cm * 100
  claim rails.gap_at(index * 100 + cm) == from.gap * 10_000 + (to.gap - from.gap) * cm * 100
}

// These rails are as high as the others, and at least `cm` closer together at every trestle.
pub spec fn Rails.is_pinched_from(self, other: Rails, cm: Int) -> Bool {
  every i in 0..trestle_count {
    @trestles[i].height == other.trestles[i].height
      and @trestles[i].gap + cm <= other.trestles[i].gap
  }
}

pub proof fn a_pinch_holds_between_trestles(narrow: Rails, wide: Rails, cm: Size, mark: Mark) {
  require narrow.is_pinched_from(wide, cm)
  claim narrow.height_at(mark) == wide.height_at(mark)
  claim narrow.gap_at(mark) + cm * microns_per_cm <= wide.gap_at(mark)
}

// The trestle that begins the length of rail at this mark.
fn span_of(mark: Mark) -> Int { min(mark / trestle_spacing, trestle_count - 2) }

// Takes the centimeters at two trestles, and gives the micrometers at a place between them.
fn blend(from: Int, to: Int, along: Int) -> Int {
  (from * (trestle_spacing - along) + to * along) * (microns_per_cm / trestle_spacing)
}
