// Checks a tick from outside, by accounting for every plate before and after it. It measures with
// the plain functions in `samples`, and has its own copies of the numbers that the rules use.
import math { tau }
import ./motion
import ./outline { Outline }
import ./plate { Plate }
import ./point { Point, distance, point }
import ./reshaping
import ./samples { do_overlap, is_convex, is_on, water_between, width_of }
import ./sea { Event, Sea }

const tick = 1.0 / 30.0
const area_per_kilo = 50.0
const rounding = 1e-6

// `taken` has the ids of the plates that seals are resting on.
pub fn expect_lawful(before: Sea, after: Sea, events: [Event], taken: [Int] = []) {
  floated = before.plates.map(plate => after_floating(plate, after))
  (old_ids, ids) = (ids_of(before.plates), ids_of(after.plates))
  expect ids.size == after.plates.size

  var kept = List<(Plate, Plate)>(), gone = List<Plate>()
  for plate in floated {
    match after.plates.first_where(other => other.id == plate.id) {
      some(now) => kept.push((plate, now))
      none => gone.push(plate)
    }
  }

  fresh = after.plates.filter(plate => not old_ids.has(plate.id))
  expect fresh.all(plate => is_convex(plate.outline))
  changes = Changes { floated, kept, gone, fresh }
  if after.swell.height < 0.12 {
    expect_calm(changes, before, after, events, taken)
  } else {
    expect_swell(changes, after, events)
  }
}

// `floated` has every plate as it was once it had drifted, and `kept` pairs those that are left
// with what they became.
data Changes {
  floated: List<Plate>,
  kept: List<(Plate, Plate)>,
  gone: List<Plate>,
  fresh: List<Plate>,
}

fn ids_of(plates: [Plate]) -> Set<Int> { Set.of(plates.map(plate => plate.id)) }

fn after_floating(plate: Plate, sea: Sea) -> Plate {
  var floated = copy plate
  floated.drift(tick)
  motion.carry(edit floated, sea.swell, tick)

  (center, cos, sin) = (plate.outline.center, (plate.spin * tick).cos(), (plate.spin * tick).sin())
  expect_corners(floated.outline, plate.outline.corners.map(corner => {
    (x, y) = (corner.x - center.x, corner.y - center.y)
    center + plate.velocity * tick + point(x * cos - y * sin, x * sin + y * cos)
  }))

  floated
}

fn expect_corners(outline: Outline, corners: [Point]) {
  expect outline.corners.size == corners.size
  expect every at, corner in corners { distance(outline.corners[at], corner) < rounding }
}

fn lies_within(inner: Outline, outer: Outline) -> Bool {
  inner.corners.all(corner => is_on(outer, corner))
}

// What a swell left of a plate: itself, or its halves.
data Fate { was: Plate, pieces: List<Plate> }

fn expect_swell(changes: Changes, after: Sea, events: [Event]) {
  var fates = changes.kept.map(((was, now)) => Fate { was, pieces: [now] })
  expect after.bonds.size == 0

  // A plate that's too wide is ready to snap after 1.1 seconds, and then the next crest takes it.
  for (was, now) in changes.kept {
    change = if is_too_wide(now.outline, after) { tick / 1.1 } else { -tick }
    expect now.strain.is_near((was.strain + change).clamp(0.0, 1.0), rounding)
    expect not (now.strain == 1.0
      and is_too_wide(now.outline, after)
      and is_on_a_crest(now.outline, after))
  }

  // Every plate that's gone has left two halves, and nothing else is new.
  expect changes.fresh.size == 2 * changes.gone.size
  for was in changes.gone {
    halves = changes.fresh.filter(half => lies_within(half.outline, was.outline))
    expect halves.size == 2
    expect_halves(halves[0], halves[1], after)
    fates.push(Fate { was, pieces: halves })
  }

  knocks = events.filter_map(event => if event is :knock(spot) { spot } else { none })
  expect events.count(event => event is :snap(_, _)) == changes.gone.size
  expect events.size == knocks.size + changes.gone.size
  expect knocks.all(spot => fates.any(fate => is_struck_at(fate.was, spot, fates)))
  for fate in fates { expect_whole_or_knocked(fate, knocks, fates) }
}

// One collision has to explain all the corners that a plate lost, and the rise of its rim.
fn expect_whole_or_knocked(fate: Fate, knocks: [Point], fates: [Fate]) {
  (was, first) = (fate.was, fate.pieces[0])
  if first.outline == was.outline and first.rim == was.rim { return }
  expect is_convex(first.outline) and lies_within(first.outline, was.outline)

  has_snapped = fate.pieces.size == 2
  rim = if has_snapped { 3.0 * first.rim } else { first.rim }
  corners = fate.pieces.flat_map(piece => piece.outline.corners)
  lost = was.outline.corners.filter(corner => not corners.has(corner))
  if has_snapped and lost.is_empty() and rim.is_near(was.rim, rounding) { return }

  reach = 0.8 * was.outline.mean_radius()
  expect rim.is_near(min(was.rim + 0.04, 1.0), rounding)
  expect knocks.any(spot => {
    is_struck_at(was, spot, fates) and lost.all(corner => distance(corner, spot) < reach)
  })
}

// Whether the spot is on this plate and another, which aren't moving together there. The other may
// have taken its own knock first, which shifts the center that it turns about.
fn is_struck_at(plate: Plate, spot: Point, fates: [Fate]) -> Bool {
  speed = speed_at(plate, spot - plate.outline.center)
  is_on(plate.outline, spot) and fates.any(other => {
    other.was.id != plate.id
      and is_on(other.was.outline, spot)
      and [other.was.outline.center, center_of(other.pieces)].any(
        center => distance(speed, speed_at(other.was, spot - center)) >= 9.0 - rounding
      )
  })
}

fn speed_at(plate: Plate, arm: Point) -> Point {
  plate.velocity + point(-arm.y, arm.x) * plate.spin
}

fn center_of(pieces: [Plate]) -> Point {
  (first, last) = (pieces[0].outline, pieces[pieces.size - 1].outline)
  first.center.mix(last.center, last.area / (first.area + last.area))
}

// They fit together, along a crack through the middle of a plate that had to snap.
fn expect_halves(behind: Plate, ahead: Plate, sea: Sea) {
  whole = reshaping.wrapped(behind.outline, ahead.outline) else panic("the halves are empty")
  expect whole.area.is_near(behind.outline.area + ahead.outline.area, 1e-3)
  expect is_on(behind.outline, whole.center) and is_on(ahead.outline, whole.center)
  expect is_too_wide(whole, sea) and is_on_a_crest(whole, sea)
  expect behind.rim == ahead.rim and behind.strain == 0.0 and ahead.strain == 0.0

  // The crack is at right angles to the plate's greatest width.
  ends = behind.outline.corners.filter(corner => ahead.outline.corners.has(corner))
  expect ends.size == 2
  (crack, width) = ((ends[1] - ends[0]).normalize_or_zero(), width_of(whole))
  expect whole.corners.any(from => whole.corners.any(to => {
    distance(from, to).is_near(width, rounding) and crack.dot(to - from).abs() < 1e-3
  }))
}

fn is_too_wide(outline: Outline, sea: Sea) -> Bool {
  limit = sea.weather.full_span / sea.swell.height
  2.0 * outline.radius + 1.0 > limit and width_of(outline) > limit
}

fn is_on_a_crest(outline: Outline, sea: Sea) -> Bool {
  along = 0.96 * outline.center.x + 0.28 * outline.center.y
  (tau * along / 330.0 - sea.swell.phase).cos() > 0.9
}

fn expect_calm(changes: Changes, before: Sea, after: Sea, events: [Event], taken: [Int]) {
  for (was, now) in changes.kept {
    expect_grown(was.outline, now.outline, before)
    expect now.rim == was.rim
  }

  seeds = changes.fresh.filter(plate => plate.cores.is_empty())
  expect seeds.size <= if room_in(before) > 0.0 { 1 } else { 0 }
  for seed in seeds {
    expect seed.outline.area.is_near(4.0 * area_per_kilo, rounding) and seed.rim == 0.0
    expect changes.floated.all(plate => water_between(plate.outline, seed.outline.center) >= 14.0)
  }

  // Plates are freezing together just while they touch, and both are free.
  free = changes.floated.filter(plate => not taken.has(plate.id))
  expect not changes.gone.any(plate => taken.has(plate.id))
  for at, second in free {
    for first in free[..at] {
      if do_overlap(first.outline, second.outline) { expect after.bonds.has((first.id, second.id)) }
    }
  }

  for ids, bond in after.bonds {
    expect free.count(plate => [ids.0, ids.1].has(plate.id) and is_on(plate.outline, bond.spot))
      == 2
  }

  // Either nothing is gone, or two plates have become one.
  joins = changes.fresh.filter(plate => not plate.cores.is_empty())
  expect joins.size <= 1 and changes.gone.size == 2 * joins.size and events.size == joins.size
  for both in joins {
    :join(spot) = events[0] else panic("a join was reported as {events[0]}")
    expect changes.gone.all(was => is_on(was.outline, spot))
    expect_joined(changes.gone, both, before)
  }

  // But for the water that a join freezes, the ice only passes its limit by one last seed.
  frozen = kilos_of(joins) - joins.sum(both => both.cores.sum(core => core.area)) / area_per_kilo
  most = max(kilos_of(before.plates), before.weather.most_kilos + 4.0)
  expect kilos_of(after.plates) - frozen <= most + rounding
}

fn kilos_of(plates: [Plate]) -> F64 { plates.sum(plate => plate.outline.area) / area_per_kilo }

// The share of the limit that the ice hasn't yet reached.
fn room_in(sea: Sea) -> F64 { 1.0 - kilos_of(sea.plates) / sea.weather.most_kilos }

// It has the same shape, and is a little larger just if the ice is under its limit.
fn expect_grown(was: Outline, now: Outline, before: Sea) {
  factor = (now.area / was.area).sqrt()
  expect_corners(now, was.corners.map(corner => was.center + (corner - was.center) * factor))

  (gain, room) = (now.mean_radius() - was.mean_radius(), room_in(before))
  expect 0.0 <= gain <= 1.1 * before.weather.cold * tick + rounding
  if room <= 0.0 { expect gain == 0.0 }
  if room > rounding and before.weather.cold > 0.0 { expect gain > 0.0 }
}

// It's the least convex plate that holds the two, as they were once they had grown.
fn expect_joined(parts: [Plate], both: Plate, before: Sea) {
  expect both.cores.size == 2
  for at, core in both.cores {
    expect_grown(parts[at].outline, core, before)
    expect core.corners.all(corner => water_between(both.outline, corner) < 1e-3)
  }

  expect both.outline.corners.all(corner => both.cores.any(core => core.corners.has(corner)))
  expect both.rim.is_near((parts[0].rim + parts[1].rim) / 4.0, rounding)
}
