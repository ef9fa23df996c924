fn tag_at(x: F64, y: F64) -> Room { Room { center: point(x, y), half: point(20.0, 7.0) } }

test "a tag that's clear stays put, and one that isn't takes the shorter way out" {
  others = [tag_at(0.0, 0.0)]
  expect tag_at(41.0, 3.0).clear_of(others) == tag_at(41.0, 3.0)
  expect tag_at(30.0, 3.0).clear_of(others).center.y.round() == 14.0
  expect tag_at(30.0, -3.0).clear_of(others).center.y.round() == -14.0
}

test "a tag at the window's side is moved inside it" {
  expect [5.0, 100.0, 315.0].map(x => tag_at(x, 0.0).between(0.0, 320.0).center.x)
    == [20.0, 100.0, 300.0]
}

test "however crowded they are, no tag covers another" (spots: List<(i8, i8)>) {
  var drawn = List<Room>()
  for (x, y) in spots {
    room = tag_at(F64(x) / 3.0, F64(y) / 3.0).clear_of(drawn)
    expect room.center.x == F64(x) / 3.0
    expect drawn.all(other => {
      (other.center.x - room.center.x).abs() >= 40.0
        or (other.center.y - room.center.y).abs() >= 14.0
    })

    drawn.push(room)
  }
}
