// The few strokes that the whole cartoon is drawn with.
import browser
import math { tau }
import /site/src/shapes/point { Point }

pub type Pen = CanvasRenderingContext2D

pub const ink = "#47202b"

// Paths are written as they are in SVG.
pub fn fill(pen: Pen, path: Str, color: Str) {
  pen.fill_style = color
  pen.fill(Path2D(path))
}

pub fn line(pen: Pen, path: Str, color: Str, width: F64) {
  pen.stroke_style = color
  pen.line_width = width
  pen.stroke(Path2D(path))
}

// A shape with an ink line round it.
pub fn inked(pen: Pen, path: Str, color: Str, width: F64 = 7.0) {
  fill(pen, path, color)
  line(pen, path, ink, width)
}

// A thick line with an ink line round it.
pub fn inked_line(pen: Pen, path: Str, color: Str, width: F64, edge: F64) {
  line(pen, path, ink, width + 2.0 * edge)
  line(pen, path, color, width)
}

pub fn oval(center: Point, across: F64, high: F64) -> Text {
  arc = "a{across} {high} 0 1 1"
  "M{center.x - across} {center.y}{arc} {2.0 * across} 0{arc} {-2.0 * across} 0Z"
}

pub fn circle(center: Point, radius: F64) -> Text { oval(center, radius, radius) }

// Adds a circle to the pen's own path, for shapes that are filled as one.
pub fn add_circle(pen: Pen, center: Point, radius: F64) {
  pen.move_to(center.x + radius, center.y)
  pen.arc(center.x, center.y, radius, 0, tau)
}

// Draws with the origin moved to `place`, and then turned and scaled.
pub fn placed(pen: Pen, place: Point, draw: fn(), angle: F64 = 0.0, scale: F64 = 1.0) {
  pen.save()
  pen.translate(place.x, place.y)
  pen.rotate(angle)
  pen.scale(scale, scale)
  draw()
  pen.restore()
}

pub fn clipped(pen: Pen, path: Str, draw: fn()) {
  pen.save()
  pen.clip(Path2D(path))
  draw()
  pen.restore()
}

// Writes at the origin, 100 units high. Browsers round a small font's size, so scale this instead.
pub fn write(pen: Pen, text: Str, color: Str, edge: Str? = none) {
  pen.font = "800 100px ui-rounded, 'Trebuchet MS', system-ui, sans-serif"
  pen.text_align = :center
  pen.text_baseline = :alphabetic
  if edge is some(edge_color) {
    pen.stroke_style = edge_color
    pen.line_width = 26
    pen.stroke_text(text, 0, 36)
  }

  pen.fill_style = color
  pen.fill_text(text, 0, 36)
}
