// Which part of the sea is on the screen.
import ../rules/plate { Plate }
import ../rules/point { Point, point }
import ./rect { Rect }

// The sea's origin is drawn at `center`, with `zoom` pixels to each of its units. `pack` is half
// the width and half the height of the ice.
pub data Camera { center: Point, zoom: F64, pack: Point }

// `frame` is the part of the canvas that no panel covers, in CSS pixels.
pub fn Camera.fitting(frame: Rect, plates: [Plate]) -> Camera { showing(frame, pack_of(plates)) }

// It follows the ice slowly, so that the waves don't shake it and growth can still be seen.
pub fn Camera.follow(edit self, frame: Rect, plates: [Plate], seconds: F64) {
  self = showing(frame, @pack.mix(pack_of(plates), 1.0 - (-0.6 * seconds).exp()))
}

fn showing(frame: Rect, pack: Point) -> Camera {
  size = frame.size()
  zoom = min(size.x / (2.0 * pack.x + 12.0), size.y / (2.0 * pack.y + 12.0))
  Camera { center: frame.center, zoom: max(zoom, 0.2), pack }
}

// A few small plates aren't blown up to fill the screen, and stray crumbs don't count.
fn pack_of(plates: [Plate]) -> Point {
  var pack = point(215.0, 190.0)
  for plate in plates {
    if plate.kilos() < 12 { continue }
    for corner in plate.outline.corners { pack = pack.max(corner.abs()) }
  }

  pack
}

// The part of the sea that's drawn in these pixels.
pub fn Camera.to_sea(self, pixels: Rect) -> Rect {
  Rect { center: (pixels.center - @center) / @zoom, half: pixels.half / @zoom }
}
