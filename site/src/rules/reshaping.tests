import ./point { point, toward }
import ./samples { is_convex, rectangle, some_outline, water_between }

test "a chip at a square's corner takes a triangle off it" {
  outline = chipped(rectangle(0.0, 0.0, 100.0, 100.0), point(100.0, 100.0), 20.0)
  expect outline.corners.size == 5 and outline.area.is_near(9800.0, 1e-6)
}

test "a knock in the middle of a flat side takes nothing" {
  square = rectangle(0.0, 0.0, 100.0, 100.0)
  expect chipped(square, point(50.0, 0.0), 20.0) == square
}

test "a chip that would take the whole plate takes nothing" {
  square = rectangle(0.0, 0.0, 10.0, 10.0)
  expect chipped(square, point(5.0, 5.0), 20.0) == square
}

test "chips never add ice, and leave a convex plate" (seed: Int, knocks: List<u8>) {
  var outline = some_outline(seed)
  for knock in knocks {
    spot = outline.corners[Int(knock) % outline.corners.size]
    after = chipped(outline, spot, 0.4 * outline.mean_radius())
    expect is_convex(after) and after.area <= outline.area + 1e-6
    expect after.corners.all(corner => water_between(outline, corner) < 1e-6)
    outline = after
  }
}

test "a break shares out all of the ice" (seed: Int, angle: u8) {
  outline = some_outline(seed)
  (behind, ahead) = broken(outline, outline.center, toward(F64(angle))) else panic("it held")
  expect (behind.area + ahead.area).is_near(outline.area, 1e-6)
  expect is_convex(behind) and is_convex(ahead)
}

test "a break through two corners doesn't double them, and one that misses breaks nothing" {
  square = rectangle(0.0, 0.0, 100.0, 100.0)
  (behind, ahead) = broken(square, square.center, point(1.0, 1.0)) else panic("it held")
  expect behind.corners.size == 3 and ahead.corners.size == 3
  expect broken(square, point(200.0, 0.0), point(1.0, 0.0)) is none
}

test "two squares side by side wrap into a rectangle" {
  both = wrapped(rectangle(0.0, 0.0, 10.0, 10.0), rectangle(10.0, 0.0, 10.0, 10.0))
  expect both == rectangle(0.0, 0.0, 20.0, 10.0)
}

test "a join keeps all the ice of both plates, corners and all" (one: Int, other: Int) {
  (first, second) = (some_outline(one), some_outline(other))
  both = wrapped(first, second) else panic("there's no hull")
  corners = first.corners + second.corners
  expect is_convex(both) and both.corners.all(corner => corners.has(corner))
  expect corners.all(corner => water_between(both, corner) < 1e-3)
}
