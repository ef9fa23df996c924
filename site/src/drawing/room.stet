// The room that a tag takes up on the sea, and how it keeps out of the way of others.
import ../rules/point { Point, point }

// `half` is half its width and half its height.
pub data Room { center: Point, half: Point }

// Two that were stacked edge to edge mustn't be taken to overlap because of rounding.
const gap = 0.01

fn Room.overlaps(self, other: Room) -> Bool {
  (apart, reach) = ((@center - other.center).abs(), @half + other.half)
  apart.x < reach.x and apart.y < reach.y
}

pub fn Room.between(self, left: F64, right: F64) -> Room {
  Room { ..self, center: point(max(left + @half.x, min(@center.x, right - @half.x)), @center.y) }
}

// Moves it up or down by as little as will do.
pub fn Room.clear_of(self, others: [Room]) -> Room {
  var heights: List<F64> = [@center.y]
  for other in others {
    reach = @half.y + other.half.y + gap
    heights.extend([other.center.y + reach, other.center.y - reach])
  }

  heights
      .sorted_by(y => (y - @center.y).abs())
      .map(y => Room { ..self, center: point(@center.x, y) })
      .first_where(room => not others.any(other => room.overlaps(other)))
    else panic("there's always room below the lowest")
}
