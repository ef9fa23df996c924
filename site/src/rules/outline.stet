// The shape and place of a plate: a convex polygon, with the measurements that the rules ask for.
import math { pi }
import ./point { Point, distance, origin, toward }

// The corners go round with the ice on their left, taking y to point up.
pub type Outline {
  pub readonly corners: List<Point>,
  pub readonly center: Point,
  pub readonly area: F64,

  // How far the farthest corner is from the center.
  pub readonly radius: F64,

  // The greatest distance between two corners.
  pub readonly span: F64,
}
  claim @corners.size >= 3

// Returns none if the corners enclose nothing to speak of.
pub fn Outline.of(take corners: List<Point>) -> Outline? {
  claim if result is some(outline) { identical(outline.corners, old corners) }

  if corners.size < 3 { return none }
  (area, center) = area_and_center(corners)
  if area < 1.0 { return none }

  var radius = 0.0
  for corner in corners { radius = max(radius, distance(center, corner)) }

  span = longest_diagonal(corners).length()
  Outline { corners, center, area, radius, span }
}

// Adds up a fan of triangles from the first corner.
fn area_and_center(corners: [Point]) -> (F64, Point) {
  hub = corners[0]
  var area = 0.0, moment = origin
  for at in 2..corners.size {
    (left, right) = (corners[at - 1] - hub, corners[at] - hub)
    slice = left.cross(right) / 2.0
    area += slice
    moment += (left + right) * (slice / 3.0)
  }

  (area, hub + moment / area)
}

pub fn longest_diagonal(corners: [Point]) -> Point {
  var longest = origin
  for at, from in corners {
    for to in corners[..at] {
      if (to - from).length_squared() > longest.length_squared() { longest = to - from }
    }
  }

  longest
}

pub fn Outline.corner_after(self, at: Int) -> Point {
  @corners[if at + 1 == @corners.size { 0 } else { at + 1 }]
}

pub fn Outline.corner_before(self, at: Int) -> Point {
  @corners[if at == 0 { @corners.size - 1 } else { at - 1 }]
}

// The radius of a circle that has the same area.
pub fn Outline.mean_radius(self) -> F64 { (@area / pi).sqrt() }

// How much it fills of the circle through its farthest corner. A square fills 0.64, and a circle 1.
pub fn Outline.roundness(self) -> F64 { @area / (pi * @radius * @radius) }

// Turns it about `pivot`, and then slides it.
pub fn Outline.moved(self, pivot: Point, turn: F64, slide: Point) -> Outline {
  claim result.corners.size == @corners.size and identical(result.area, @area)

  (rotation, new_pivot) = (toward(turn), pivot + slide)
  Outline {
    corners: @corners.map(corner => new_pivot + (corner - pivot).rotate(rotation)),
    center: new_pivot + (@center - pivot).rotate(rotation),
    area: @area,
    radius: @radius,
    span: @span,
  }
}

// Enlarges it about its center, so every corner stays as sharp as it was.
pub fn Outline.scaled(self, factor: F64) -> Outline {
  claim result.corners.size == @corners.size

  Outline {
    corners: @corners.map(corner => @center + (corner - @center) * factor),
    center: @center,
    area: @area * factor * factor,
    radius: @radius * factor,
    span: @span * factor,
  }
}
