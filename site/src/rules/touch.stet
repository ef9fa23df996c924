// Whether two outlines touch, and where.
import ./outline { Outline }
import ./point { Point, origin }

// `normal` points from the first outline to the second, and `depth` is how far they overlap.
pub data Touch { point: Point, normal: Point, depth: F64 }

pub fn touch(first: Outline, second: Outline) -> Touch? {
  claim if result is some(found) { meet_at(first, second, found.point) }

  reach = first.radius + second.radius
  if (second.center - first.center).length_squared() > reach * reach { return none }

  into_first = deepest_corner(second, first)
  into_second = deepest_corner(first, second) else return into_first
  if into_first is some(found) and found.depth >= into_second.depth { return found }
  Touch { ..into_second, normal: -into_second.normal }
}

// The spot is a corner of one outline, and lies on the other.
pub spec fn meet_at(first: Outline, second: Outline, spot: Point) -> Bool {
  (has_corner(first, spot) and covers(second, spot))
    or (has_corner(second, spot) and covers(first, spot))
}

pub spec fn has_corner(outline: Outline, spot: Point) -> Bool {
  any corner in outline.corners { identical(corner, spot) }
}

spec fn covers(outline: Outline, spot: Point) -> Bool {
  every at in 0..outline.corners.size { depth_behind_edge(outline, at, spot) >= 0.0 }
}

// Finds the corner of `guest` that's farthest into `host`.
fn deepest_corner(guest: Outline, host: Outline) -> Touch? {
  claim if result is some(found) { has_corner(guest, found.point) and covers(host, found.point) }

  var deepest: Touch? = none
  for corner in guest.corners {
    if (corner - host.center).length_squared() > host.radius * host.radius { continue }
    found = way_out(host, corner) else continue
    if deepest is some(best) and best.depth >= found.depth { continue }
    deepest = found
  }

  deepest
}

// The shortest way from the spot out of the outline, or none if the spot isn't on it.
fn way_out(outline: Outline, spot: Point) -> Touch? {
  claim (result is not none) == covers(outline, spot)
  claim if result is some(found) { identical(found.point, spot) }

  var nearest = 0, least = F64.infinity()
  for at in 0..outline.corners.size {
    depth = depth_behind_edge(outline, at, spot)
    if not (depth >= 0.0) { return none }
    if depth < least { (nearest, least) = (at, depth) }
  }

  edge = outline.corner_after(nearest) - outline.corners[nearest]
  Touch { point: spot, normal: -edge.perpendicular() / edge.length(), depth: least }
}

// How far the spot is inside the edge that starts at this corner. Outside, it's negative.
fn depth_behind_edge(outline: Outline, at: Int, spot: Point) -> F64 {
  edge = outline.corner_after(at) - outline.corners[at]
  edge.cross(spot - outline.corners[at]) / edge.length()
}
