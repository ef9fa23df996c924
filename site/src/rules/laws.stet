// All that a tick may do to the list of plates. `sea` and `game` are proved to keep to it, and none
// of it runs.
import ./motion
import ./plate { Plate, area_for, joined }
import ./sea { Sea, Weather, tick_seconds }
import ./swell { Swell }

pub spec fn is_tick(was: Sea, now: Sea) -> Bool {
  if now.swell.is_calm() { is_calm_tick(was, now) } else { is_swell_tick(was, now) }
}

// The swell goes by the player's hold and nothing else.
pub spec fn follows_the_hold(was: Swell, now: Swell, is_raised: Bool) -> Bool {
  opaque

  var advanced = was
  advanced.advance(is_raised, tick_seconds)
  identical(now, advanced)
}

// In a calm, plates drift, then grow if the ice is under its limit, and then two of them may join.
spec fn is_calm_tick(was: Sea, now: Sea) -> Bool {
  any drifted: List<Plate> {
    have_only_drifted(was.plates, drifted) and have_only_frozen(drifted, now.plates, was.weather)
  }
}

pub spec fn have_only_frozen(was: [Plate], now: [Plate], weather: Weather) -> Bool {
  any grown: List<Plate> {
    have_only_grown(was, grown, weather) and have_only_joined(grown, now)
  }
}

// Under the limit, each plate is scaled about its center, and there may be a new one with no rim.
pub spec fn have_only_grown(was: [Plate], now: [Plate], weather: Weather) -> Bool {
  if was.sum(plate => plate.outline.area) < area_for(weather.most_kilos) {
    (now.size == was.size or (now.size == was.size + 1 and now[was.size].rim == 0.0))
      and every at, plate in was { is_growth(plate, now[at]) }
  } else {
    are_unchanged(was, now)
  }
}

spec fn is_growth(was: Plate, now: Plate) -> Bool {
  now.id == was.id
    and identical(now.rim, was.rim)
    and any factor: F64 { identical(now.outline, was.outline.scaled(factor)) }
}

// A join takes the place of its own two plates. It leaves every other, even one that it covers.
pub spec fn have_only_joined(was: [Plate], now: [Plate]) -> Bool {
  are_unchanged(was, now) or any second in 0..was.size {
    any first in 0..second { is_join_at(was, now, first, second) }
  }
}

spec fn is_join_at(was: [Plate], now: [Plate], first: Int, second: Int) -> Bool {
  require 0 <= first < second < was.size

  now.size == was.size - 1
    and is_join(was[first], was[second], now[first])
    and every at, plate in now {
      at == first or is_unchanged(was[if at < second { at } else { at + 1 }], plate)
    }
}

spec fn is_join(first: Plate, second: Plate, now: Plate) -> Bool {
  joined(first, second, now.id) is some(both) and is_unchanged(both, now)
}

// A join ends both its plates, so none with one of these ids has been in one.
pub spec fn are_still_there(ids: [Int], was: [Plate], now: [Plate]) -> Bool {
  every plate in was {
    not ids.has(plate.id) or any same in now { same.id == plate.id }
  }
}

// In a swell, plates drift, then knock, and then snap.
spec fn is_swell_tick(was: Sea, now: Sea) -> Bool {
  any knocked: List<Plate> {
    have_only_knocked(all_floated(was.plates, now.swell), knocked)
      and have_only_snapped(knocked, now.plates, now.swell, now.safe_span())
  }
}

// Where the plates have drifted to, with the speeds at which they'll meet.
pub spec fn all_floated(plates: [Plate], swell: Swell) -> [Plate] {
  plates.map(plate => after_floating(plate, swell))
}

spec fn after_floating(plate: Plate, swell: Swell) -> Plate {
  var floated = plate
  floated.drift(tick_seconds)
  motion.carry(edit floated, swell, tick_seconds)
  floated
}

// Each plate takes one knock at most. It's from another plate, before or after that one's own.
pub spec fn have_only_knocked(was: [Plate], now: [Plate]) -> Bool {
  now.size == was.size and every at, plate in was {
    identical(now[at], plate) or any other in 0..was.size {
      other != at and (is_knock(plate, was[other], now[at]) or is_knock(plate, now[other], now[at]))
    }
  }
}

spec fn is_knock(was: Plate, other: Plate, now: Plate) -> Bool {
  var struck = was
  spot = struck.knock_against(other)
  spot is not none and identical(now, struck)
}

// A plate that snaps leaves one half in its place, and the other at the end. Nothing else is new.
pub spec fn have_only_snapped(was: [Plate], now: [Plate], swell: Swell, safe_span: F64) -> Bool {
  now.size >= was.size
    and (every at, plate in was {
      is_unchanged(plate, now[at])
        or any extra in was.size..now.size { is_snap(plate, now[at], now[extra], swell, safe_span) }
    })
    and (every extra in was.size..now.size {
      any at in 0..was.size { is_snap(was[at], now[at], now[extra], swell, safe_span) }
    })
}

pub spec fn is_snap(was: Plate, behind: Plate, ahead: Plate, swell: Swell, safe_span: F64) -> Bool {
  opaque

  any strained: Plate {
    is_unchanged(was, strained)
      and identical(strained.snapped(swell, safe_span, behind.id), some((behind, ahead)))
  }
}

// The same plate in the same place. Only its speed and its strain may differ.
spec fn is_unchanged(was: Plate, now: Plate) -> Bool {
  now.id == was.id and identical(now.outline, was.outline) and identical(now.rim, was.rim)
}

pub spec fn are_unchanged(was: [Plate], now: [Plate]) -> Bool {
  now.size == was.size and every at, plate in was { is_unchanged(plate, now[at]) }
}

// No plate has come or gone, and each has only turned and slid at its own speed.
pub spec fn have_only_drifted(was: [Plate], now: [Plate]) -> Bool {
  now.size == was.size and every at, plate in was { has_only_drifted(plate, now[at]) }
}

spec fn has_only_drifted(was: Plate, now: Plate) -> Bool {
  (turn, slide) = (was.spin * tick_seconds, was.velocity * tick_seconds)
  now.id == was.id
    and identical(now.rim, was.rim)
    and identical(now.outline, was.outline.moved(was.outline.center, turn, slide))
}

pub proof fn bending_keeps_frozen(was: [Plate], frozen: [Plate], bent: [Plate], weather: Weather) {
  require have_only_frozen(was, frozen, weather), are_unchanged(frozen, bent)
  claim have_only_frozen(was, bent, weather)

  prove every grown: List<Plate> {
    if have_only_joined(grown, frozen) { have_only_joined(grown, bent) }
  }
}
