import ./samples { Wish }
import ./shape { Shape }

fn seated(rails: Rails, roller: Roller, mark: Mark) -> Seat {
  seat_at(rails, roller, mark) else panic("it dropped through")
}

test "on level, parallel rails a roller sits one rolling radius above them" {
  expect seated(Rails([20; 8], [100; 8]), :cone, 350)
    == Seat { mark: 350, contact: 350, height: 535_000, radius: 335_000 }
}

test "on a slope a roller touches ahead of its axle" {
  // A circle of 30 cm on a slope of 3 in 4 touches 18 cm ahead, and its center is 37.5 cm up.
  rails = Rails([0, 0, 0, 75, 75, 75, 75, 75], [100; 8])
  expect seated(rails, :log, 240)
    == Seat { mark: 240, contact: 258, height: 300_000 + 375_000, radius: 300_000 }
}

test "on spreading rails a roller touches behind its axle, where it's fatter" {
  // The radius below the axle is 33.5 cm, and shrinks by 0.477 cm for each that the rails go on.
  // So the contact is 33.5 × 0.477 / (1 - 0.477²) = 20.7 cm back, where the gap is 62.2 cm.
  seat = seated(Rails([0; 8], [10, 10, 10, 190, 190, 190, 190, 190]), :cone, 250)
  expect seat.contact == 229 and seat.radius == 435_170
  expect (seat.height - 381_157).abs() < 50
}

test "a roller drops through just where the gap is more than its width" {
  rails = Rails([0; 8], [100, 100, 200, 200, 201, 200, 100, 100])
  dropped = List.filled_by(701, mark => mark).filter(mark => seat_at(rails, :cone, mark) is none)
  expect dropped == List.filled_by(199, i => 301 + i)
}

// The rails are only looked at once a centimeter, so this looks every millimeter. Where they pass
// out of the roller's reach, they end for it at the last whole centimeter, here as there.
// So they do where they pass a corner of a roller of your own, unless `has_corners` is true.
fn finer_height_in_mm(rails: Rails, roller: Roller, mark: Mark, has_corners: Bool = false) -> F64 {
  var highest = -1000.0
  for mm in 0..=7000 {
    span = min(mm / 1000, 6)
    (from, to, along) = (rails.trestles[span], rails.trestles[span + 1], mm - span * 1000)
    if max(rails.gap_at(mm / 10), rails.gap_at(mm.ceil_div(10))) > roller.width() * 10_000 {
      continue
    }

    if not has_corners and passes_a_corner(rails, roller, mm / 10, mm.ceil_div(10)) { continue }

    gap = (from.gap * 1000 + (to.gap - from.gap) * along) * 10
    height = F64(from.height * 10) + F64((to.height - from.height) * along) / 100.0
    room = (F64(roller.radius_at(gap)) / 1000.0).powi(2) - F64(mm - mark * 10).powi(2)
    if room >= 0.0 { highest = max(highest, height + room.sqrt()) }
  }

  highest
}

fn passes_a_corner(rails: Rails, roller: Roller, from: Mark, to: Mark) -> Bool {
  (a, b) = (rails.gap_at(from), rails.gap_at(to))
  roller is :own(_) and [1, 2, 3].any(i => min(a, b) < roller.width() * 2500 * i < max(a, b))
}

test "a finer search finds nearly the same height" (rails: Rails, roller: Roller, mark: Mark) {
  seat = seat_at(rails, roller, mark) else return
  expect finer_height_in_mm(rails, roller, mark).is_near(F64(seat.height) / 1000.0, 1.0)
}

test "a finer search finds nearly the same height for a roller of your own" (
  rails: Rails,
  wish: Wish,
  mark: Mark,
) {
  roller = Roller.own(wish.shape())
  seat = seat_at(rails, roller, mark) else return
  expect finer_height_in_mm(rails, roller, mark).is_near(F64(seat.height) / 1000.0, 1.0)
}

// The gap passes this one's shoulder, at 108 cm, between the marks for 20 and 21 cm.
test "a corner that falls between two centimeters can leave a roller a little low" {
  rails = Rails([0; 8], [133, 12, 10, 10, 10, 10, 10, 10])
  roller = Roller.own(Shape { width: 144, radii: [30, 27, 27, 27, 6] })
  seat = seated(rails, roller, 6)
  expect seat.contact == 20 and seat.height == 225_393
  expect finer_height_in_mm(rails, roller, 6, has_corners: true).is_near(226.6, 0.1)
}
