// Which part of the sea is on the screen.
import ../rules/plate { Plate }
import ../rules/point { Point, point }

// The part of the canvas that no panel covers, in CSS pixels.
pub data Frame { center: Point, size: Point }

// The sea's origin is drawn at `center`, with `zoom` pixels to each of its units. `pack` is half
// the width and half the height of the ice.
pub data Camera { center: Point, zoom: F64, pack: Point }

pub fn Camera.fitting(frame: Frame, plates: [Plate]) -> Camera {
  // A few small plates aren't blown up to fill the screen.
  var pack = point(215.0, 190.0)
  for plate in plates {
    pack = pack.max(plate.outline.center.abs() + point(1.0, 1.0) * plate.outline.mean_radius())
  }

  zoom = min(frame.size.x / (2.0 * pack.x + 24.0), frame.size.y / (2.0 * pack.y + 24.0))
  Camera { center: frame.center, zoom: max(zoom, 0.2), pack }
}

// It zooms slowly, so that the waves don't shake it and growth can still be seen.
pub fn Camera.follow(edit self, target: Camera, seconds: F64) {
  slow = 1.0 - (-0.6 * seconds).exp()
  @center = @center.mix(target.center, 1.0 - (-5.0 * seconds).exp())
  @zoom += (target.zoom - @zoom) * slow
  @pack = @pack.mix(target.pack, slow)
}

pub fn Camera.to_sea(self, pixel: Point) -> Point { (pixel - @center) / @zoom }
