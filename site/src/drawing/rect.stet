// A rectangle on the screen or on the sea, and how one keeps out of the way of others.
import ../rules/point { Point, distance, point }

// `half` is half its width and half its height.
pub data Rect { center: Point, half: Point }

// Two that were put edge to edge mustn't be taken to overlap because of rounding.
const gap = 0.01

pub fn Rect.between(low: Point, high: Point) -> Rect {
  Rect { center: low.mix(high, 0.5), half: (high - low) / 2.0 }
}

// Its top left corner.
pub fn Rect.low(self) -> Point { @center - @half }

// Its bottom right corner.
pub fn Rect.high(self) -> Point { @center + @half }

pub fn Rect.size(self) -> Point { @half * 2.0 }

fn Rect.overlaps(self, other: Rect) -> Bool {
  (apart, reach) = ((@center - other.center).abs(), @half + other.half)
  apart.x < reach.x and apart.y < reach.y
}

fn Rect.is_inside(self, other: Rect) -> Bool {
  (apart, reach) = ((@center - other.center).abs(), other.half - @half)
  apart.x <= reach.x and apart.y <= reach.y
}

// Moves it by as little as will put it inside the window and clear of the others, if anything will.
pub fn Rect.clear_of(self, others: [Rect], window: Rect) -> Rect? {
  // Along each axis, it either stays where it is or ends up against an edge.
  margin = point(gap, gap)
  var stops: List<Point> = [@center]
  stops.extend(window.on_both_sides(window.half - @half - margin))
  for other in others {
    stops.extend(other.on_both_sides(other.half + @half + margin))
  }

  var nearest: Rect? = none, least = F64.infinity()
  for across in stops {
    for down in stops {
      moved = Rect { ..self, center: point(across.x, down.y) }
      shift = distance(@center, moved.center)
      if shift < least
          and moved.is_inside(window)
          and not others.any(other => moved.overlaps(other)) {
        (nearest, least) = (moved, shift)
      }
    }
  }

  nearest
}

fn Rect.on_both_sides(self, reach: Point) -> List<Point> { [@center + reach, @center - reach] }
