// Small helpers for drawing on a canvas.
import browser
import math { tau }
import ../rules/point { Point }

pub type Pen = CanvasRenderingContext2D

// Starts a path through the points.
pub fn trace_line(pen: Pen, points: [Point]) {
  pen.begin_path()
  for spot in points { pen.line_to(spot.x, spot.y) }
}

pub fn trace_polygon(pen: Pen, corners: [Point]) {
  trace_line(pen, corners)
  pen.close_path()
}

// Adds a circle to the path that's being traced.
pub fn add_circle(pen: Pen, center: Point, radius: F64) {
  pen.move_to(center.x + radius, center.y)
  pen.arc(center.x, center.y, radius, 0, tau)
}

pub fn fill_path(pen: Pen, color: Str, alpha: F64 = 1.0) {
  pen.global_alpha = alpha.clamp(0.0, 1.0)
  pen.fill_style = color
  pen.fill()
}

pub fn stroke_path(pen: Pen, color: Str, width: F64, alpha: F64 = 1.0) {
  pen.global_alpha = alpha.clamp(0.0, 1.0)
  pen.stroke_style = color
  pen.line_width = width
  pen.stroke()
}

// A number from 0 to 1 that looks random, but is the same in every frame.
pub fn noise(first: Int, second: Int) -> F64 {
  ((F64(first) * 12.9898 + F64(second) * 78.233).sin() * 43_758.5453).floor_mod(1.0)
}

// Runs from 0 to 1 as `value` does, starting and ending gently.
pub fn ease(value: F64) -> F64 {
  share = value.clamp(0.0, 1.0)
  share * share * (3.0 - 2.0 * share)
}
