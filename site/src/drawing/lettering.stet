// The font that's used on the canvas, and the badges that some of its text stands on.
import browser
import ../rules/point { Point, point }
import ./pen { Pen, stroke_path, trace_line }
import ./rect { Rect }

// Returns the font's size. Whole sizes let the browser reuse a font while the camera zooms.
pub fn choose_font(pen: Pen, zoom: F64) -> F64 {
  size = max(11.0 / zoom, 11.0).round()
  pen.font = "600 {size}px system-ui, sans-serif"
  pen.text_align = :center
  pen.text_baseline = :middle
  size
}

// Half the width and half the height of a badge for this text, in the font that's been chosen.
pub fn half_of_badge(pen: Pen, text: Str, font_size: F64) -> Point {
  point(pen.measure_text(text).width / 2.0 + 0.25 * font_size, 0.6 * font_size)
}

// A badge is one thick line, so the pen's cap gives it round ends or square ones.
pub fn draw_badge(pen: Pen, badge: Rect, text: Str, ground: Str, ink: Str) {
  to_cap = point(badge.half.x - badge.half.y, 0.0)
  trace_line(pen, [badge.center - to_cap, badge.center + to_cap])
  stroke_path(pen, ground, badge.size().y)
  pen.fill_style = ink
  pen.fill_text(text, badge.center.x, badge.center.y)
}
