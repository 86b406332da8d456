// What all of the page's SVG drawings share.

// The `points` of a polygon or a polyline.
pub fn points(corners: [(F64, F64)]) -> Text {
  corners.map(((x, y)) => "{x.round_to(1)},{y.round_to(1)}").join(" ")
}
