// Outlines and slow, plain measurements that the tests of the rules share.
import random
import ./outline { Outline }
import ./point { Point, distance, point }
import ./shapes

pub fn rectangle(left: F64, bottom: F64, width: F64, height: F64) -> Outline {
  (right, top) = (left + width, bottom + height)
  corners = [point(left, bottom), point(right, bottom), point(right, top), point(left, top)]
  Outline.of(corners) else panic("the rectangle is empty")
}

// A polygon of 3 to 22 corners, close enough to the origin that two of them often touch.
pub fn some_outline(seed: Int) -> Outline {
  var rng = random.new(seed)
  center = point(90.0 * rng.float(), 90.0 * rng.float())
  (area, corner_count) = (600.0 + 4000.0 * rng.float(), 3 + rng.below(20))
  stretch = 1.0 + rng.float()
  shapes.polygon(edit rng, center, area, corner_count, stretch)
}

// A long, thin one, which can lie right across another.
pub fn some_sliver(seed: Int) -> Outline {
  var rng = random.new(seed)
  center = point(90.0 * rng.float(), 90.0 * rng.float())
  corner_count = 3 + rng.below(4)
  shapes.polygon(edit rng, center, 1500.0, corner_count, stretch: 12.0)
}

pub fn is_convex(outline: Outline) -> Bool {
  for at, corner in outline.corners {
    edge = outline.corner_after(at) - corner
    if outline.corners.any(other => edge.cross(other - corner) < -1e-6) { return false }
  }

  true
}

// How much open water lies between the spot and the outline.
pub fn water_between(outline: Outline, spot: Point) -> F64 {
  var least = F64.infinity(), is_inside = true
  for at, corner in outline.corners {
    edge = outline.corner_after(at) - corner
    along = ((spot - corner).dot(edge) / edge.length_squared()).clamp(0.0, 1.0)
    least = min(least, distance(spot, corner + edge * along))
    if edge.cross(spot - corner) < 0.0 { is_inside = false }
  }

  if is_inside { 0.0 } else { least }
}

// The first test only saves time.
pub fn is_on(outline: Outline, spot: Point) -> Bool {
  distance(outline.center, spot) <= outline.radius + 1.0 and water_between(outline, spot) < 1e-6
}

// Two convex outlines overlap unless one lies wholly beyond an edge of the other. The first test
// only saves time.
pub fn do_overlap(first: Outline, second: Outline) -> Bool {
  distance(first.center, second.center) <= first.radius + second.radius + 1.0
    and not is_beyond_an_edge(first, second)
    and not is_beyond_an_edge(second, first)
}

fn is_beyond_an_edge(guest: Outline, host: Outline) -> Bool {
  any at, start in host.corners {
    guest.corners.all(corner => (host.corner_after(at) - start).cross(corner - start) < 1e-6)
  }
}

pub fn width_of(outline: Outline) -> F64 {
  outline.corners.flat_map(from => outline.corners.map(to => distance(from, to))).max() else 0.0
}
