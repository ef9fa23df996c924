// The three ways in which an outline changes shape: a chip, a break and a join.
import ./outline { Outline }
import ./point { Point, distance }
import ./touch { has_corner }

// A chip leaves no stump of an edge shorter than this share of the plate's radius, which limits its
// corners.
const finest_edge = 0.12

// Takes off the corners within `reach` of the spot, and leaves a straight edge across the gap.
// That takes a lot from a sharp corner and nothing from a flat side, so knocks make a plate round.
pub fn chipped(outline: Outline, spot: Point, reach: F64) -> Outline {
  claim every corner in outline.corners {
    has_corner(result, corner) or distance(corner, spot) < reach
  }

  shortest = finest_edge * outline.mean_radius()
  var corners = List<Point>()
  for at, corner in outline.corners {
    if not (distance(corner, spot) < reach) {
      corners.push(corner)
      continue
    }

    for neighbor in [outline.corner_before(at), outline.corner_after(at)] {
      if distance(neighbor, spot) < reach { continue }
      end = leaving_circle(corner, neighbor, spot, reach)
      if distance(end, neighbor) >= shortest { corners.push(end) }
    }
  }

  Outline.of(corners) else outline
}

// Where the line from a point inside a circle to one outside it crosses the circle.
fn leaving_circle(inside: Point, outside: Point, center: Point, radius: F64) -> Point {
  direction = (outside - inside).normalize_or_zero()
  offset = inside - center
  along = offset.dot(direction)
  inside + direction * ((along * along + radius * radius - offset.length_squared()).sqrt() - along)
}

// Breaks an outline along the line through `spot` that's at right angles to `across`.
pub fn broken(outline: Outline, spot: Point, across: Point) -> (Outline, Outline)? {
  claim if result is some((behind, ahead)) {
    every corner in outline.corners { has_corner(behind, corner) or has_corner(ahead, corner) }
  }

  var behind = List<Point>(), ahead = List<Point>()
  for at, corner in outline.corners {
    next = outline.corner_after(at)
    (side, next_side) = (past_line(corner, spot, across), past_line(next, spot, across))
    if side <= 0.0 { behind.push(corner) }
    if not (side < 0.0) { ahead.push(corner) }
    if side * next_side < 0.0 {
      crossing = corner.mix(next, side / (side - next_side))
      behind.push(crossing)
      ahead.push(crossing)
    }
  }

  (try Outline.of(behind), try Outline.of(ahead))
}

// A corner that's on the line but for rounding counts as on it, or a break would double it.
fn past_line(corner: Point, spot: Point, across: Point) -> F64 {
  offset = (corner - spot).dot(across)
  if offset.abs() < 1e-9 { 0.0 } else { offset }
}

// The outline of two plates with the water between them frozen over: their convex hull.
pub fn wrapped(first: Outline, second: Outline) -> Outline? {
  corners = (first.corners + second.corners).sorted_by(corner => (corner.x, corner.y))
  Outline.of(half_hull(corners) + half_hull(corners.reversed()))
}

// Andrew's monotone chain. It leaves off the last corner, which starts the other half.
fn half_hull(sorted: [Point]) -> List<Point> {
  var chain = List<Point>()
  for corner in sorted {
    while chain.size >= 2 and not turns_left(chain[chain.size - 2], chain[chain.size - 1], corner) {
      _ = chain.pop()
    }

    chain.push(corner)
  }

  _ = chain.pop()
  chain
}

// The margin drops points that are in line but for rounding, as when two halves freeze together.
fn turns_left(from: Point, by_way_of: Point, to: Point) -> Bool {
  (by_way_of - from).cross(to - by_way_of) > 1e-6
}
