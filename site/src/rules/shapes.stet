// The outlines that ice starts with.
import math { pi, tau }
import random { Rng }
import ./outline { Outline }
import ./point { Point, point, toward }

// A new plate, which has four to six sharp corners.
pub fn shard(edit rng: Rng, center: Point, area: F64) -> Outline {
  polygon(
    edit rng,
    center,
    area,
    corner_count: 4 + rng.below(3),
    stretch: 1.15 + 0.35 * rng.float(),
  )
}

// Corners at uneven steps round an ellipse, which always make a convex shape.
pub fn polygon(
  edit rng: Rng,
  center: Point,
  area: F64,
  corner_count: Int,
  stretch: F64,
) -> Outline {
  tilt = toward(tau * rng.float())
  radius = (area / pi).sqrt()
  var corners = List<Point>()
  for at in 0..corner_count {
    spoke = toward(tau * (F64(at) + 0.55 * rng.float()) / F64(corner_count)) * radius
    corners.push(point(spoke.x * stretch, spoke.y).rotate(tilt))
  }

  rough = Outline.of(corners) else panic("a plate was asked for with no area")
  rough.scaled((area / rough.area).sqrt()).moved(rough.center, 0.0, center - rough.center)
}
