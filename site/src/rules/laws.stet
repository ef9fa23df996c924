// All that a tick may do to the list of plates. `sea` and `game` are proved to keep to it, and none
// of it runs.
import ./plate { Plate }
import ./sea { tick_seconds }

// The same plate in the same place. Only its speed and its strain may differ.
pub spec fn is_unchanged(was: Plate, now: Plate) -> Bool {
  now.id == was.id and identical(now.outline, was.outline) and identical(now.rim, was.rim)
}

pub spec fn are_unchanged(was: [Plate], now: [Plate]) -> Bool {
  now.size == was.size and every at, plate in was { is_unchanged(plate, now[at]) }
}

// No plate has come or gone, and each has only turned and slid at its own speed.
pub spec fn have_only_drifted(was: [Plate], now: [Plate]) -> Bool {
  now.size == was.size and every at, plate in was { has_only_drifted(plate, now[at]) }
}

pub spec fn has_only_drifted(was: Plate, now: Plate) -> Bool {
  (turn, slide) = (was.spin * tick_seconds, was.velocity * tick_seconds)
  now.id == was.id
    and identical(now.rim, was.rim)
    and identical(now.outline, was.outline.moved(was.outline.center, turn, slide))
}
