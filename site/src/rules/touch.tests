import ./point { point }
import ./samples { do_overlap, rectangle, some_outline, some_sliver, water_between }

test "a corner that pokes into an edge touches there, whichever outline comes first" {
  wall = rectangle(0.0, 0.0, 100.0, 100.0)
  arrow =
    Outline.of([point(97.0, 40.0), point(140.0, 20.0), point(140.0, 60.0)]) else panic("empty")
  tip = point(97.0, 40.0)
  expect touch(wall, arrow) == Touch { point: tip, normal: point(1.0, 0.0), depth: 3.0 }
  expect touch(arrow, wall) == Touch { point: tip, normal: point(-1.0, 0.0), depth: 3.0 }
}

test "the thinnest strip of water keeps outlines apart" {
  wall = rectangle(0.0, 0.0, 100.0, 100.0)
  expect touch(wall, rectangle(100.0, 30.0, 40.0, 40.0)) is not none
  expect touch(wall, rectangle(100.01, 30.0, 40.0, 40.0)) is none
}

test "outlines that lie across each other touch, though no corner of one is on the other" {
  (bar, crossbar) = (rectangle(0.0, 40.0, 100.0, 20.0), rectangle(70.0, 0.0, 20.0, 100.0))
  expect touch(bar, crossbar)
    == Touch { point: point(80.0, 50.0), normal: point(1.0, 0.0), depth: 30.0 }
}

test "outlines touch just when they overlap, at a spot that's on both" (one: Int, other: Int) {
  for first in [some_outline(one), some_sliver(one)] {
    for second in [some_outline(other), some_sliver(other)] {
      expect (touch(first, second) is not none) == do_overlap(first, second)
      found = touch(first, second) else continue
      expect water_between(first, found.point) + water_between(second, found.point) <= 1e-9
    }
  }
}

test "plates that meet face to face are parted face to face, though a corner is near a side" {
  found = touch(rectangle(0.0, 0.0, 100.0, 100.0), rectangle(90.0, 1.0, 100.0, 100.0))
  expect found?.normal == point(1.0, 0.0) and found?.depth == 10.0
}
