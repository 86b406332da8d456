// Few random numbers keep every limit, so tests draw a wish, and turn a shape as near it as they
// can.
import ./shape { Setting, Shape }

type Width = Int where 100 <= it <= 260
type Radius = Int where 6 <= it <= 75

pub data Wish { width: Width, radii: [Radius; 5] }

pub fn Wish.shape(self) -> Shape {
  var shape = Shape { width: @width, radii: [30, 6, 6, 6, 6] }
  for i, radius in @radii.sorted().reversed() { _ = shape.turn(Setting.all[i + 1], radius) }
  shape
}
