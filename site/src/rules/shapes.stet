// The outlines that ice starts with.
import math { pi, tau }
import random { Rng }
import ./outline { Outline }
import ./point { Point, point, toward }

// Shards of about this area, spread evenly round the origin as a sunflower's seeds are.
pub fn scatter(edit rng: Rng, count: Int, area: F64) -> List<Outline> {
  List.filled_by(
    count,
    at => shard(edit rng, sunflower(at, area), area * (0.55 + 0.9 * rng.float())),
  )
}

pub fn sunflower(at: Int, area: F64) -> Point {
  spot = toward(F64(at) * 2.39996) * (0.75 * (area * (F64(at) + 0.4)).sqrt())
  spot.times(point(1.12, 0.92))
}

// A new plate, which has four to six sharp corners.
pub fn shard(edit rng: Rng, center: Point, area: F64) -> Outline {
  polygon(
    edit rng,
    center,
    area,
    corner_count: 4 + rng.below(3),
    stretch: 1.15 + 0.35 * rng.float(),
  )
}

// Corners at uneven steps round an ellipse, which always make a convex shape.
pub fn polygon(
  edit rng: Rng,
  center: Point,
  area: F64,
  corner_count: Int,
  stretch: F64,
) -> Outline {
  tilt = toward(tau * rng.float())
  radius = (area / pi).sqrt()
  var corners = List<Point>()
  for at in 0..corner_count {
    spoke = toward(tau * (F64(at) + 0.55 * rng.float()) / F64(corner_count)) * radius
    corners.push(point(spoke.x * stretch, spoke.y).rotate(tilt))
  }

  rough = Outline.of(corners) else panic("a plate was asked for with no area")
  rough.scaled((area / rough.area).sqrt()).moved(rough.center, 0.0, center - rough.center)
}
