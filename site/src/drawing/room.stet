// The room that a tag or a control takes up, and how a tag keeps out of the way of others.
import ../rules/point { Point, distance, point }

// `half` is half its width and half its height.
pub data Room { center: Point, half: Point }

// Two that were put edge to edge mustn't be taken to overlap because of rounding.
const gap = 0.01

pub fn Room.between(low: Point, high: Point) -> Room {
  Room { center: low.mix(high, 0.5), half: (high - low) / 2.0 }
}

fn Room.overlaps(self, other: Room) -> Bool {
  (apart, reach) = ((@center - other.center).abs(), @half + other.half)
  apart.x < reach.x and apart.y < reach.y
}

fn Room.is_inside(self, other: Room) -> Bool {
  (apart, reach) = ((@center - other.center).abs(), other.half - @half)
  apart.x <= reach.x and apart.y <= reach.y
}

// Moves it by as little as will put it inside the window and clear of the others, if anything will.
pub fn Room.clear_of(self, others: [Room], window: Room) -> Room? {
  // Along each axis, it either stays where it is or ends up against an edge.
  margin = point(gap, gap)
  var stops: List<Point> = [@center]
  stops.extend(window.on_both_sides(window.half - @half - margin))
  for other in others {
    stops.extend(other.on_both_sides(other.half + @half + margin))
  }

  var nearest: Room? = none, least = F64.infinity()
  for across in stops {
    for down in stops {
      room = Room { ..self, center: point(across.x, down.y) }
      shift = distance(@center, room.center)
      if shift < least
          and room.is_inside(window)
          and not others.any(other => room.overlaps(other)) {
        (nearest, least) = (room, shift)
      }
    }
  }

  nearest
}

fn Room.on_both_sides(self, reach: Point) -> List<Point> { [@center + reach, @center - reach] }
