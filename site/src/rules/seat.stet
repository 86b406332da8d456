// Where a roller sits on the rails. Seen from the side, each point of a rail can meet just one
// circle of the roller: the one that's as far out as the rail is. The roller rests on whichever
// point holds its axle highest, and that's seldom the one straight below.
import ./rails { Rails, a_pinch_holds_between_trestles }
import ./roller {
  Roller, a_centimeter_wider_meets_a_thinner_part, wider_rails_never_meet_a_fatter_part,
}
import ./units { Mark, lane_length, meters, microns_per_cm, microns_per_meter }

// With its axle over `mark`, the roller touches the rails at `contact`. `height` is the axle's, and
// `radius` is that of the circles it rolls on. Both are in micrometers.
pub type Seat {
  pub readonly mark: Mark,
  pub readonly contact: Mark,
  pub readonly height: Int,
  pub readonly radius: Int,
}
  claim 60_000 <= @radius <= 750_000 and -300_000 <= @height <= 1_550_000
  claim -@radius <= (@contact - @mark) * microns_per_cm <= @radius

// How far the point of contact is ahead of the axle, and how far below it, in meters.
pub fn Seat.spoke(self) -> (F64, F64) {
  claim result.0 == meters((@contact - @mark) * microns_per_cm) and 0.0 <= result.1 <= 0.751
  claim (result.0 * result.0 + result.1 * result.1 - meters(@radius) * meters(@radius)).abs()
    <= 1e-14

  ahead = (@contact - @mark) * microns_per_cm
  proof spoke_is_a_radius(@radius, ahead)
  (meters(ahead), F64(@radius * @radius - ahead * ahead).sqrt() / F64(microns_per_meter))
}

proof fn spoke_is_a_radius(radius: Int, ahead: Int) {
  require 60_000 <= radius <= 750_000, -radius <= ahead <= radius

  spec square = radius * radius - ahead * ahead
  spec (x, y, r) = (meters(ahead), F64(square).sqrt() / F64(microns_per_meter), meters(radius))
  claim (x * x + y * y - r * r).abs() <= 1e-14
}

// Returns none where the roller drops through.
pub fn seat_at(rails: Rails, roller: Roller, mark: Mark) -> Seat? {
  claim (result is none) == (rails.gap_at(mark) > roller.width() * microns_per_cm)
  claim if result is some(seat) { seat.mark == mark and touches(rails, roller, seat) }
  claim if result is some(seat) {
    every point in 0..=lane_length { not cuts_into(rails, roller, mark, seat.height, point) }
  }

  var best = try resting_on(rails, roller, mark, mark)
  for point in max(mark - roller.waist(), 0)..=min(mark + roller.waist(), lane_length) {
    // The best seat so far rests on one point, and clears all those that have been tried.
    invariant best.mark == mark and touches(rails, roller, best)
    invariant every done in 0..point { not cuts_into(rails, roller, mark, best.height, done) }

    seat = resting_on(rails, roller, mark, point) else continue
    if seat.height > best.height { best = seat }
  }

  best
}

// Whether the roller would be clear of the rails, with its axle over `mark` and at this height.
pub fn clears(rails: Rails, roller: Roller, mark: Mark, height: Int) -> Bool {
  claim result
    == every point in 0..=lane_length { not cuts_into(rails, roller, mark, height, point) }

  for point in 0..=lane_length {
    if resting_on(rails, roller, mark, point) is some(seat) and height < seat.height {
      return false
    }
  }

  true
}

// Pinching the rails, at any trestles, never lowers the roller or drops it. Pinching them all along
// raises it, unless that leaves it on a flat stretch, as it always does the log.
pub proof fn narrow_gaps_raise_it(
  narrow: Rails,
  wide: Rails,
  roller: Roller,
  mark: Mark,
  cm: Size,
) {
  require narrow.is_pinched_from(wide, cm)
  claim if seat_at(wide, roller, mark) is some(low) {
    seat_at(narrow, roller, mark) is some(high)
      and high.height >= low.height
      and (cm == 0 or roller.is_flat_at(narrow.gap_at(low.contact)) or high.height > low.height)
  }

  low = seat_at(wide, roller, mark) else return
  a_pinch_holds_between_trestles(narrow, wide, cm, mark)
  a_pinch_holds_between_trestles(narrow, wide, cm, low.contact)
  high = seat_at(narrow, roller, mark) else return
  (near, far) = (narrow.gap_at(low.contact), wide.gap_at(low.contact))
  wider_rails_never_meet_a_fatter_part(roller, near, far)
  if cm > 0 and not roller.is_flat_at(near) {
    a_centimeter_wider_meets_a_thinner_part(roller, near, far)
  }

  // The point that held it on the wide rails would cut into it, were it any lower.
  prove not cuts_into(narrow, roller, mark, high.height, low.contact)
  across = (low.contact - mark) * microns_per_cm
  rail = wide.height_at(low.contact)
  a_fatter_circle_sits_higher(
    across,
    low.height - rail,
    low.radius,
    high.height + 1 - rail,
    roller.radius_at(near),
  )
}

// If the point that holds it on the pinched rails met just as fat a part of it on the wide ones, as
// it does anywhere on one flat stretch, then the pinch hasn't raised it.
pub proof fn a_flat_stretch_is_not_raised(
  narrow: Rails,
  wide: Rails,
  roller: Roller,
  low: Seat,
  high: Seat,
) {
  require narrow.is_pinched_from(wide, 0)
  require seat_at(wide, roller, low.mark) == low, seat_at(narrow, roller, low.mark) == high
  require roller.spans(wide.gap_at(high.contact))
  require roller.radius_at(wide.gap_at(high.contact)) == high.radius
  claim high.height == low.height

  narrow_gaps_raise_it(narrow, wide, roller, low.mark, 0)
  a_pinch_holds_between_trestles(narrow, wide, 0, high.contact)

  // That same point would cut into it on the wide rails, were it any lower there.
  prove not cuts_into(wide, roller, low.mark, low.height, high.contact)
  rail = wide.height_at(high.contact)
  across = (high.contact - low.mark) * microns_per_cm
  a_fatter_circle_sits_higher(
    across,
    high.height - rail,
    high.radius,
    low.height + 1 - rail,
    high.radius,
  )
}

// A point that's clear of the roller stays clear if the roller is lifted.
pub proof fn higher_is_clear_too(
  rails: Rails,
  roller: Roller,
  mark: Mark,
  low: Int,
  high: Int,
  point: Mark,
) {
  require low <= high, not cuts_into(rails, roller, mark, low, point)
  claim not cuts_into(rails, roller, mark, high, point)
}

// A point is inside one circle if it's `up` below the center, and outside a circle that's at least
// as big if it's `clear` below.
proof fn a_fatter_circle_sits_higher(across: Int, up: Int, radius: Int, clear: Int, fatter: Int) {
  require 0 <= up, 0 <= radius <= fatter, across * across + up * up <= radius * radius
  claim -fatter <= across <= fatter
  claim if clear > 0 and across * across + clear * clear > fatter * fatter {
    clear > up and (fatter == radius or clear > up + 1)
  }
}

// How the roller would sit if the rails had no point but this one, or none if it's out of reach.
fn resting_on(rails: Rails, roller: Roller, mark: Mark, point: Mark) -> Seat? {
  claim if result is some(seat) {
    seat.mark == mark and seat.contact == point and touches(rails, roller, seat)
  }

  claim if point == mark {
    (result is none) == (rails.gap_at(mark) > roller.width() * microns_per_cm)
  }

  claim every height: Int {
    if cuts_into(rails, roller, mark, height, point) {
      result is some(seat) and height < seat.height
    }
  }

  gap = rails.gap_at(point)
  if not roller.spans(gap) { return none }
  radius = roller.radius_at(gap)
  ahead = (point - mark) * microns_per_cm
  if ahead.abs() > radius { return none }

  above = (radius * radius - ahead * ahead).isqrt()
  Seat { mark, contact: point, height: rails.height_at(point) + above, radius }
}

// The point of contact is on the underside of the roller, to within a micrometer, and the seat's
// radius is the roller's own at that point's gap.
pub spec fn touches(rails: Rails, roller: Roller, seat: Seat) -> Bool {
  gap = rails.gap_at(seat.contact)
  across = (seat.contact - seat.mark) * microns_per_cm
  up = seat.height - rails.height_at(seat.contact)

  gap <= roller.width() * microns_per_cm
    and seat.radius == roller.radius_at(gap)
    and up >= 0
    and across * across + up * up <= seat.radius * seat.radius
    and across * across + (up + 1) * (up + 1) > seat.radius * seat.radius
}

// This point of the rails is a micrometer or more inside the roller, or is over it.
pub spec fn cuts_into(rails: Rails, roller: Roller, mark: Mark, height: Int, point: Mark) -> Bool {
  gap = rails.gap_at(point)
  if gap > roller.width() * microns_per_cm { return false }
  radius = roller.radius_at(gap)
  across = (point - mark) * microns_per_cm
  up = height + 1 - rails.height_at(point)

  -radius <= across <= radius and (up <= 0 or across * across + up * up <= radius * radius)
}
