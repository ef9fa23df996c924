// Which resting seals are on thin ice, and where each could go. It only looks at a season, and
// nothing in play depends on it.
import ./colony { Floe, Guest }
import ./customs
import ./plate { Plate }
import ./seals { Seal }
import ./season { Season, floe_of, floes_of }
import ./seating { smallest_free }

pub const safe_roundness = 0.88

// A safe plate bears this many tenths of its seal's weight. It's a whole number, since as floats,
// 1.1 times 90 is more than 99.
pub const safe_tenths = 11

// `guest` is the seal's position in the colony.
pub data Warning { guest: Int, spare: Floe? }

fn is_thin_for(plate: Plate, seal: Seal) -> Bool {
  plate.outline.roundness() < safe_roundness or 10 * plate.kilos() < safe_tenths * seal.kilos
}

fn is_on_thin_ice(guest: Guest, plates: [Plate]) -> Bool {
  plates.any(plate => guest.plate() == plate.id and is_thin_for(plate, guest.seal))
}

// One for each seal that's on thin ice. They get their spares in the order that seals choose.
pub fn warnings(season: Season) -> List<Warning> {
  claim every at: Int {
    (any warning in result { warning.guest == at }) == is_due_a_warning(season, at)
  }

  // A spare is always a free pancake that can bear its seal.
  claim every warning in result {
    if warning.spare is some(spare) {
      floes_of(season.sea).has(spare)
        and spare.raft.can_bear(season.colony.guests[warning.guest].seal)
        and every guest in season.colony.guests { guest.plate() != spare.id }
    }
  }

  // No plate is counted for two seals, whether they're resting or on their way.
  claim every turn, warning in result {
    if warning.spare is some(spare) { not is_counted(spare, season, result[..turn]) }
  }

  // Any pancake that it passes over is counted for another seal, and the heaviest goes first.
  claim every turn, warning in result { has_best_spare(warning, season, result[..turn]) }
  claim every later in 0..result.size {
    every earlier in 0..later {
      customs.goes_before(season.colony.guests, result[earlier].guest, result[later].guest)
    }
  }

  line = line_up(season)
  if line.is_empty() { return [] }
  open = uncounted_floes(season)
  var found = List<Warning>()
  for turn, at in line {
    invariant found.size == turn and every done, warning in found {
      warning.guest == line[done]
        and is_best_spare(
          season.colony.guests[warning.guest].seal,
          open,
          found[..done],
          warning.spare,
        )
    }

    found.push(Warning { guest: at, spare: spare_for(season.colony.guests[at].seal, open, found) })
  }

  found
}

// The positions of the seals on thin ice, heaviest first.
fn line_up(season: Season) -> List<Int> {
  claim every at: Int { result.has(at) == is_due_a_warning(season, at) }
  claim every later in 0..result.size {
    every earlier in 0..later {
      customs.goes_before(season.colony.guests, result[earlier], result[later])
    }
  }

  if season.phase() == :over { return [] }
  guests = season.colony.guests
  var line = List<Int>()
  for at, guest in guests {
    invariant line.strictly_sorted((a, b) => a < b)
    invariant every other: Int {
      line.has(other) == (other < at and is_due_a_warning(season, other))
    }

    if is_on_thin_ice(guest, season.sea.plates) { line.push(at) }
  }

  line.sorted_by(at => (-guests[at].seal.kilos, at))
}

fn spare_for(seal: Seal, open: [Floe], earlier: [Warning]) -> Floe? {
  claim is_best_spare(seal, open, earlier, result)

  left = open.filter(floe => not earlier.any(warning => warning.spare?.id == floe.id))
  left[try smallest_free(seal, left.map(floe => floe.raft), [])]
}

// No plate is counted for two seals, so one that has a gold ring can't be a spare too.
fn uncounted_floes(season: Season) -> List<Floe> {
  claim every floe: Floe {
    result.has(floe) == (floes_of(season.sea).has(floe) and not is_counted(floe, season, []))
  }

  offers = season.offers()
  season.free_plates()
    .filter(plate => not offers.any(offer => offer?.plate == plate.id))
    .map(floe_of)
}

spec fn is_due_a_warning(season: Season, at: Int) -> Bool {
  guests = season.colony.guests
  season.phase() != :over and 0 <= at < guests.size and any plate in season.sea.plates {
    guests[at].plate() == plate.id
      and (plate.outline.roundness() < 0.88 or 100 * plate.kilos() < 110 * guests[at].seal.kilos)
  }
}

// A seal rests on it, or would choose it on arriving, or already has it as a spare.
spec fn is_counted(floe: Floe, season: Season, earlier: [Warning]) -> Bool {
  (any guest in season.colony.guests { guest.plate() == floe.id })
    or (any fate in season.prospects() { fate is :resting(berth) and berth.plate == floe.id })
    or is_a_spare(floe, earlier)
}

spec fn has_best_spare(warning: Warning, season: Season, earlier: [Warning]) -> Bool {
  0 <= warning.guest < season.colony.guests.size and every floe in floes_of(season.sea) {
    not floe.raft.can_bear(season.colony.guests[warning.guest].seal)
      or is_counted(floe, season, earlier)
      or (warning.spare is some(spare) and spare.raft.kilos <= floe.raft.kilos)
  }
}

spec fn is_a_spare(floe: Floe, earlier: [Warning]) -> Bool {
  any warning in earlier { warning.spare is some(spare) and spare.id == floe.id }
}

spec fn is_best_spare(seal: Seal, open: [Floe], earlier: [Warning], choice: Floe?) -> Bool {
  (if choice is some(spare) {
    open.has(spare) and spare.raft.can_bear(seal) and not is_a_spare(spare, earlier)
  })
    and every floe in open {
      not floe.raft.can_bear(seal)
        or is_a_spare(floe, earlier)
        or (choice is some(spare) and spare.raft.kilos <= floe.raft.kilos)
    }
}
