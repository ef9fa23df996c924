// Whether two outlines touch, and where.
import ./outline { Outline }
import ./point { Point, origin }

// `normal` points from the first outline to the second, and `depth` is how far they overlap.
pub data Touch { point: Point, normal: Point, depth: F64 }

pub fn touch(first: Outline, second: Outline) -> Touch? {
  claim if result is some(found) { meet_at(first, second, found.point) }

  reach = first.radius + second.radius
  if (second.center - first.center).length_squared() > reach * reach { return none }

  spot = match deeper(deepest_corner(second, first), deepest_corner(first, second)) {
    some((corner, _)) => corner
    none => try middle_of_crossing(first, second)
  }

  (out_of_first, out_of_second) = (way_out(first, second), way_out(second, first))
  if out_of_first.depth <= out_of_second.depth {
    Touch { point: spot, normal: out_of_first.direction, depth: out_of_first.depth }
  } else {
    Touch { point: spot, normal: -out_of_second.direction, depth: out_of_second.depth }
  }
}

// The spot lies on both outlines.
pub spec fn meet_at(first: Outline, second: Outline, spot: Point) -> Bool {
  (has_corner(first, spot) or covers(first, spot))
    and (has_corner(second, spot) or covers(second, spot))
}

pub spec fn has_corner(outline: Outline, spot: Point) -> Bool {
  any corner in outline.corners { identical(corner, spot) }
}

spec fn covers(outline: Outline, spot: Point) -> Bool {
  every at in 0..outline.corners.size { depth_behind_edge(outline, at, spot) >= 0.0 }
}

// A corner that lies on another outline, and how far it is from that one's edge.
type Sunk = (Point, F64)

fn deeper(one: Sunk?, other: Sunk?) -> Sunk? {
  (_, depth) = one else return other
  if other is some((_, other_depth)) and other_depth > depth { other } else { one }
}

fn deepest_corner(guest: Outline, host: Outline) -> Sunk? {
  claim if result is some((spot, _)) { has_corner(guest, spot) and covers(host, spot) }

  var deepest: Sunk? = none
  for corner in guest.corners {
    if (corner - host.center).length_squared() > host.radius * host.radius { continue }
    if depth_in(host, corner) is some(depth) { deepest = deeper(deepest, (corner, depth)) }
  }

  deepest
}

// Outlines can lie across each other with no corner of one on the other. They then touch in the
// middle of the spots where their edges cross.
fn middle_of_crossing(first: Outline, second: Outline) -> Point? {
  claim if result is some(spot) { covers(first, spot) and covers(second, spot) }

  var total = origin, count = 0.0
  for at, from in first.corners {
    edge = first.corner_after(at) - from
    for other_at, other_from in second.corners {
      other_edge = second.corner_after(other_at) - other_from
      (offset, slant) = (other_from - from, edge.cross(other_edge))
      (along, other_along) = (offset.cross(other_edge) / slant, offset.cross(edge) / slant)
      if 0.0 <= along <= 1.0 and 0.0 <= other_along <= 1.0 {
        total += from + edge * along
        count += 1.0
      }
    }
  }

  if count == 0.0 { return none }

  // Where edges only graze, rounding can put the middle in the water.
  middle = total / count
  if depth_in(first, middle) is none or depth_in(second, middle) is none { return none }
  middle
}

// Returns none if the spot isn't on the outline.
fn depth_in(outline: Outline, spot: Point) -> F64? {
  claim (result is not none) == covers(outline, spot)

  var least = F64.infinity()
  for at in 0..outline.corners.size {
    depth = depth_behind_edge(outline, at, spot)
    if not (depth >= 0.0) { return none }
    least = min(least, depth)
  }

  least
}

data Exit { direction: Point, depth: F64 }

// The shortest slide that takes all of `guest` past one of the edges of `host`.
fn way_out(host: Outline, guest: Outline) -> Exit {
  var shortest = Exit { direction: origin, depth: F64.infinity() }
  for at, start in host.corners {
    inward = (host.corner_after(at) - start).perpendicular().normalize_or_zero()
    var depth = 0.0
    for corner in guest.corners {
      depth = max(depth, inward.dot(corner - start))
      if depth >= shortest.depth { break }
    }

    if depth < shortest.depth { shortest = Exit { direction: -inward, depth } }
  }

  shortest
}

// How far the spot is inside the edge that starts at this corner. Outside, it's negative.
fn depth_behind_edge(outline: Outline, at: Int, spot: Point) -> F64 {
  edge = outline.corner_after(at) - outline.corners[at]
  edge.cross(spot - outline.corners[at]) / edge.length()
}
