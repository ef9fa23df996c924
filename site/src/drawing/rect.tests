fn tag_at(x: F64, y: F64) -> Rect { Rect { center: point(x, y), half: point(20.0, 7.0) } }

const phone = Rect.between(point(0.0, 0.0), point(568.0, 320.0))

// Where it ends up, to the nearest pixel.
fn moved(x: F64, y: F64, others: [Rect]) -> (F64, F64)? {
  tag = try tag_at(x, y).clear_of(others, phone)
  (tag.center.x.round(), tag.center.y.round())
}

test "a tag that's clear stays put, and one that isn't takes the shortest way out" {
  others = [tag_at(100.0, 100.0)]
  expect tag_at(141.0, 103.0).clear_of(others, phone) == tag_at(141.0, 103.0)
  expect moved(120.0, 103.0, others) == (120.0, 114.0)
  expect moved(120.0, 97.0, others) == (120.0, 86.0)
  expect moved(135.0, 103.0, others) == (140.0, 103.0)
}

test "a tag at any of the window's edges is moved inside it" {
  expect moved(5.0, 100.0, []) == (20.0, 100.0) and moved(563.0, 100.0, []) == (548.0, 100.0)
  expect moved(100.0, -30.0, []) == (100.0, 7.0) and moved(600.0, 319.0, []) == (548.0, 313.0)
}

test "a tag doesn't leave a control by way of a gap that's too small for it" {
  toolbar = Rect.between(point(400.0, 8.0), point(560.0, 60.0))
  expect moved(545.0, 12.0, [toolbar]) == (545.0, 67.0)
  expect moved(545.0, 12.0, [phone]) is none
}

// It goes by the edges, and shares nothing with the code.
fn can_be_read(spot: Point, others: [Rect]) -> Bool {
  20.0 <= spot.x <= 548.0 and 7.0 <= spot.y <= 313.0 and others.all(other => {
    (low, high) = (other.center - other.half, other.center + other.half)
    spot.x + 20.0 <= low.x
      or spot.x - 20.0 >= high.x
      or spot.y + 7.0 <= low.y
      or spot.y - 7.0 >= high.y
  })
}

type Spots = List<(i8, i8)> where it.size <= 24

test "however crowded they are, each tag can be read, and could be nowhere nearer" (spots: Spots) {
  // The panel, the toolbar, the hint and the buttons.
  var taken: List<Rect> = [
    Rect.between(point(15.0, 15.0), point(232.0, 240.0)),
    Rect.between(point(515.0, 8.0), point(560.0, 182.0)),
    Rect.between(point(250.0, 215.0), point(550.0, 262.0)),
    Rect.between(point(245.0, 266.0), point(556.0, 314.0)),
  ]
  for (x, y) in spots {
    wanted = point(400.0 + 1.5 * F64(x), 200.0 + 1.7 * F64(y))
    tag = tag_at(wanted.x, wanted.y).clear_of(taken, phone) else panic("there's room to spare")
    expect tag.half == point(20.0, 7.0) and can_be_read(tag.center, taken)

    // The grid is off the whole pixels, so that it finds no gap that's a perfect fit.
    shift = distance(wanted, tag.center)
    expect not any across in 0..142 {
      any down in 0..80 {
        spot = point(4.0 * F64(across) + 0.23, 4.0 * F64(down) + 0.23)
        distance(wanted, spot) < shift - 0.1 and can_be_read(spot, taken)
      }
    }

    taken.push(tag)
  }
}
