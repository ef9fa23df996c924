import math { tau }
import random
import ./point { point }
import ./samples { rectangle, some_outline }
import ./shapes

fn square(left: F64, bottom: F64, side: F64) -> Plate {
  Plate { ..Plate(0, rectangle(left, bottom, side, side)), age: 1.0 }
}

// A plate that has run into the top right corner of a square at the origin with a side of 100.
fn rammer(speed: F64) -> Plate {
  wedge =
    Outline.of([point(118.0, 78.0), point(150.0, 150.0), point(78.0, 118.0)]) else panic("empty")
  Plate { ..Plate(1, wedge), velocity: point(-speed, -speed) }
}

test "a collision takes the corner that was hit, and no other" {
  var plate = square(0.0, 0.0, 100.0)
  expect plate.knock_against(rammer(30.0)) == point(100.0, 100.0)
  expect not plate.outline.corners.has(point(100.0, 100.0)) and plate.rim > 0.0
  expect [point(0.0, 0.0), point(100.0, 0.0), point(0.0, 100.0)].all(
    c => plate.outline.corners.has(c)
  )
}

test "a nudge, a plate that's leaving and a near miss take nothing" {
  var plate = square(0.0, 0.0, 100.0)
  expect plate.knock_against(rammer(2.0)) is none
  expect plate.knock_against(rammer(-30.0)) is none
  expect plate.knock_against(Plate { ..square(101.0, 50.0, 200.0), velocity: point(-90.0, 0.0) })
    is none
}

test "a flat edge takes 25 knocks to become a full rim, and a knock can't come twice at once" {
  var plate = square(0.0, 0.0, 100.0)
  for _ in 0..25 {
    expect plate.rim < 1.0
    plate.outline = rectangle(0.0, 0.0, 100.0, 100.0)
    expect plate.knock_against(rammer(30.0)) is not none

    plate.outline = rectangle(0.0, 0.0, 100.0, 100.0)
    plate.drift(0.09)
    expect plate.knock_against(rammer(30.0)) is none
    plate.drift(0.02)
  }

  expect plate.rim == 1.0
}

test "growing keeps a plate's shape" {
  var plate = square(0.0, 0.0, 100.0)
  plate.grow(plate.outline.mean_radius())
  expect plate.outline.area.is_near(40_000.0, 1e-6)
  expect plate.outline.roundness().is_near(square(0.0, 0.0, 1.0).outline.roundness(), 1e-9)
}

test "a pancake needs both a round outline and a full rim" {
  var rng = random.new(1)
  disc = shapes.polygon(edit rng, origin, area_for(60.5), corner_count: 20, stretch: 1.0)
  expect Plate(0, disc, rim: 1.0).as_raft() == Raft { kilos: 60, is_pancake: true }
  expect not Plate(0, disc, rim: 0.9).is_pancake()
  expect not Plate(0, rectangle(0.0, 0.0, 90.0, 90.0), rim: 1.0).is_pancake()
}

test "a regular hexagon isn't round enough for a pancake, and a heptagon is" {
  // They fill 82.7% and 87.1% of their circles.
  count = each(6, 7)
  corners = List.filled_by(count, at => toward(tau * F64(at) / F64(count)) * 40.0)
  outline = Outline.of(corners) else panic("empty")
  expect Plate(0, outline, rim: 1.0).is_pancake() == (count == 7)
}

test "a plate bears a kilo for each whole 50 of its area" {
  expect Plate(0, rectangle(0.0, 0.0, 50.0, 30.0)).kilos() == 30
  expect Plate(0, rectangle(0.0, 0.0, 49.99, 30.0)).kilos() == 29
}

test "plates join if they touch, and otherwise don't" (one: Int, other: Int) {
  (first, second) = (Plate(1, some_outline(one)), Plate(2, some_outline(other)))
  expect (joined(first, second, 3) is none) == (touch(first.outline, second.outline) is none)
}

test "a long plate snaps across its middle once it's strained and on a crest" {
  var plate = Plate(0, rectangle(-100.0, -10.0, 200.0, 20.0))
  (crest, trough) = (Swell { height: 1.0 }, Swell { height: 1.0, phase: 3.0 })
  plate.bend(150.0, 1.0)
  expect plate.snapped(crest, 150.0, 1) is none
  plate.bend(150.0, 0.2)
  expect plate.snapped(trough, 150.0, 1) is none and plate.snapped(crest, 250.0, 1) is none
  (behind, ahead) = plate.snapped(crest, 150.0, 1) else panic("it held")
  expect behind.outline.area.is_near(2000.0, 1e-6) and ahead.outline.span < 110.0
  expect (behind.id, ahead.id) == (1, 2)
}

test "a crack heals if the swell drops in time" {
  var plate = Plate(0, rectangle(-100.0, -10.0, 200.0, 20.0))
  plate.bend(150.0, 1.0)
  plate.bend(250.0, 1.0)
  expect plate.strain == 0.0
}
