// Where a roller sits on the rails. Seen from the side, each point of a rail can meet just one
// circle of the roller: the one that's as far out as the rail is. The roller rests on whichever
// point holds its axle highest, and that's seldom the one straight below.
import ./rails { Rails }
import ./roller { Roller }
import ./units { Mark, lane_length, microns_per_cm }

// With its axle over `mark`, the roller touches the rails at `contact`. `height` is the axle's, and
// `radius` is that of the circles it rolls on. Both are in micrometers.
pub data Seat { mark: Mark, contact: Mark, height: Int, radius: Int }

// The angle from straight down to the point of contact, in radians. It's positive if that's ahead.
pub fn Seat.lean(self) -> F64 {
  (F64((@contact - @mark) * microns_per_cm) / F64(@radius)).asin()
}

// Returns none where the roller drops through.
pub fn seat_at(rails: Rails, roller: Roller, mark: Mark) -> Seat? {
  claim (result is none) == (rails.gap_at(mark) > roller.width * microns_per_cm)
  claim if result is some(seat) { seat.mark == mark and touches(rails, roller, seat) }
  claim if result is some(seat) {
    every point in 0..=lane_length { not cuts_into(rails, roller, mark, seat.height, point) }
  }

  var best = try resting_on(rails, roller, mark, mark)
  for point in max(mark - roller.waist, 0)..=min(mark + roller.waist, lane_length) {
    // The best seat so far rests on one point, and clears all those that have been tried.
    invariant best.mark == mark and touches(rails, roller, best)
    invariant every done in 0..point { not cuts_into(rails, roller, mark, best.height, done) }

    seat = resting_on(rails, roller, mark, point) else continue
    if seat.height > best.height { best = seat }
  }

  best
}

// How the roller would sit if the rails had no point but this one, or none if it's out of reach.
fn resting_on(rails: Rails, roller: Roller, mark: Mark, point: Mark) -> Seat? {
  gap = rails.gap_at(point)
  if not roller.spans(gap) { return none }
  radius = roller.radius_at(gap)
  ahead = (point - mark) * microns_per_cm
  if ahead.abs() > radius { return none }

  above = (radius * radius - ahead * ahead).isqrt()
  Seat { mark, contact: point, height: rails.height_at(point) + above, radius }
}

// The point of contact is on the underside of the roller, to within a micrometer, and the seat's
// radius is the roller's own at that point's gap.
pub spec fn touches(rails: Rails, roller: Roller, seat: Seat) -> Bool {
  gap = rails.gap_at(seat.contact)
  across = (seat.contact - seat.mark) * microns_per_cm
  up = seat.height - rails.height_at(seat.contact)

  gap <= roller.width * microns_per_cm
    and seat.radius == roller.radius_at(gap)
    and up >= 0
    and across * across + up * up <= seat.radius * seat.radius
    and across * across + (up + 1) * (up + 1) > seat.radius * seat.radius
}

// This point of the rails is a micrometer or more inside the roller, or is over it.
pub spec fn cuts_into(rails: Rails, roller: Roller, mark: Mark, height: Int, point: Mark) -> Bool {
  gap = rails.gap_at(point)
  if gap > roller.width * microns_per_cm { return false }
  radius = roller.radius_at(gap)
  across = (point - mark) * microns_per_cm
  up = height + 1 - rails.height_at(point)

  -radius <= across <= radius and (up <= 0 or across * across + up * up <= radius * radius)
}
