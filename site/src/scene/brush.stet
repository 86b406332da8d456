// The few strokes that the whole picture is made of.
import browser
import math { tau }
import ./camera { Camera, Place, Point }

pub data Brush { pen: CanvasRenderingContext2D, camera: Camera }

// The hairline round the edge hides the seam between two shapes that meet.
pub fn Brush.shape(self, corners: [Point], color: Str) {
  @trace(corners)
  @pen.close_path()
  @pen.fill_style = color
  @pen.fill()
  @outline(color, 0.6)
}

pub fn Brush.line(self, points: [Point], color: Str, width: F64) {
  @trace(points)
  @outline(color, width)
}

pub fn Brush.oval(self, x: F64, y: F64, across: F64, down: F64, color: Str) {
  @pen.begin_path()
  @pen.ellipse(x, y, across, down, 0, 0, tau)
  @pen.fill_style = color
  @pen.fill()
}

pub fn Brush.disk(self, x: F64, y: F64, radius: F64, color: Str) {
  @oval(x, y, radius, radius, color)
}

pub fn Brush.box(self, x: F64, y: F64, width: F64, height: F64, color: Str) {
  @pen.fill_style = color
  @pen.fill_rect(x, y, width, height)
}

// These two take places in the world.
pub fn Brush.face(self, corners: [Place], color: Str) {
  @shape(corners.map(corner => @camera.project(corner)), color)
}

pub fn Brush.wire(self, places: [Place], color: Str, width: F64) {
  @line(places.map(place => @camera.project(place)), color, width)
}

// Draws a flat cutout that stands at `place`. In `draw`, the origin is at its foot, y points down,
// and the unit is a centimeter.
pub fn Brush.stand(self, place: Place, draw: fn()) {
  @at(@camera.project(place), @camera.scale_at(place) / 100.0, draw)
}

pub fn Brush.at(self, origin: Point, scale: F64, draw: fn()) {
  @pen.save()
  @pen.translate(origin.x, origin.y)
  @pen.scale(scale, scale)
  draw()
  @pen.restore()
}

pub fn Brush.faded(self, opacity: F64, draw: fn()) {
  if opacity <= 0.0 { return }
  @pen.save()
  @pen.global_alpha = @pen.global_alpha * min(opacity, 1.0)
  draw()
  @pen.restore()
}

// Writes centered on this point.
pub fn Brush.write(self, text: Str, x: F64, y: F64, size: F64, color: Str) {
  @pen.font = "bold {size}px Georgia, serif"
  @pen.text_align = :center
  @pen.text_baseline = :middle
  @pen.fill_style = color
  @pen.fill_text(text, x, y)
}

pub fn Brush.outline(self, color: Str, width: F64) {
  @pen.stroke_style = color
  @pen.line_width = width
  @pen.stroke()
}

fn Brush.trace(self, points: [Point]) {
  @pen.begin_path()
  for point in points { @pen.line_to(point.x, point.y) }
}

pub fn point(x: F64, y: F64) -> Point { Point { x, y } }

// A number from 0 to 1 that looks random, but is the same in every frame.
pub fn scatter(seed: Int) -> F64 { ((F64(seed) * 12.9898).sin() * 43758.5453).floor_mod(1.0) }
