import ./point { point }
import ./samples { is_convex, rectangle, some_outline, width_of }

test "a rectangle is measured as it would be by hand" {
  outline = rectangle(10.0, 20.0, 80.0, 60.0)
  expect outline.area == 4800.0 and outline.center == point(50.0, 50.0)
  expect outline.radius == 50.0 and outline.span == 100.0
  expect outline.roundness().is_near(0.611, 0.001)
}

test "the span and the radius reach the farthest corners, whichever those are" (seed: Int) {
  outline = some_outline(seed)
  farthest = outline.corners.map(corner => distance(outline.center, corner)).max() else 0.0
  expect outline.span.is_near(width_of(outline), 1e-6) and outline.radius.is_near(farthest, 1e-6)
}

test "corners that enclose nothing make no outline" {
  expect Outline.of([]) is none
  expect Outline.of([point(0.0, 0.0), point(5.0, 5.0), point(9.0, 9.0)]) is none
}

test "after moving and growing, the measurements that were kept are still right" (seed: Int) {
  before = some_outline(seed)
  kept = before.moved(point(3.0, 4.0), 0.7, point(-20.0, 5.0)).scaled(1.3)
  fresh = Outline.of(kept.corners) else panic("it lost its area")
  expect is_convex(kept)
  expect kept.area.is_near(fresh.area, 1e-6) and distance(kept.center, fresh.center) < 1e-6
  expect kept.radius.is_near(fresh.radius, 1e-6) and kept.span.is_near(fresh.span, 1e-6)
  expect fresh.roundness().is_near(before.roundness(), 1e-9)
}
