// All that may happen to a season's seals. `colony` and `season` are proved to keep to it, and none
// of it runs.
import ./colony { Fate, Floe, Guest }
import ./laws
import ./sea { Sea }
import ./seals { Seal }
import ./season { Season, floes_of }

// The plates of the seals whose time is up leave, and the rest have a tick like any level's. In a
// calm, where nothing snaps, every other taken plate is still there, so it has joined nothing.
pub spec fn is_ice_tick(was: Season, now: Season) -> Bool {
  guests = was.colony.guests
  any stayed: Sea {
    identical(stayed.weather, was.sea.weather)
      and identical(
        stayed.plates,
        was.sea.plates.filter(plate => not is_leaving(guests, plate.id, now.now)),
      )
      and laws.is_tick(stayed, now.sea)
  }
    and every guest in guests {
      if now.sea.swell.is_calm() and guest.leaves_at > now.now and guest.plate() is some(id) {
        any plate in now.sea.plates { plate.id == id }
      }
    }
}

pub spec fn is_leaving(guests: [Guest], plate: Int, tick: Int) -> Bool {
  any guest in guests { guest.plate() == plate and guest.leaves_at <= tick }
}

// Seals leave first. Then those who slipped or arrived choose together, on the ice as it now is.
pub spec fn is_seal_tick(was: Season, now: Season) -> Bool {
  arrivals: [Seal] = if was.ticks_left == 1 { was.party.seals } else { [] }
  any stayed: List<Guest> {
    have_left(was.colony.guests, stayed, now.now)
      and have_arrived(stayed, now.colony.guests, arrivals, was.party_number, now.now)
      and have_chosen(stayed, now.colony.guests, floes_of(now.sea))
  }
}

// No seal is dropped or changed for another, and one that has floated away or been lost stays so.
pub spec fn have_only_moved_on(was: [Guest], now: [Guest]) -> Bool {
  now.size >= was.size and every at, guest in was {
    now[at] == if guest.fate is :resting(_) { Guest { ..guest, fate: now[at].fate } } else { guest }
  }
}

// Those whose time is up float away from the places that they had, and nothing else changes.
pub spec fn have_left(was: [Guest], now: [Guest], tick: Int) -> Bool {
  now.size == was.size and every at, guest in was {
    if guest.fate is :resting(berth) and guest.leaves_at <= tick {
      now[at] == Guest { ..guest, fate: :floated(berth) }
    } else {
      now[at] == guest
    }
  }
}

// After those who were there come these seals, to rest for 45 seconds of 30 ticks.
pub spec fn have_arrived(was: [Guest], now: [Guest], seals: [Seal], party: Int, tick: Int) -> Bool {
  now.size == was.size + seals.size and every at in was.size..now.size {
    now[at].seal == seals[at - was.size]
      and now[at].party == party
      and now[at].leaves_at == tick + 1350
  }
}

// Those who slipped or arrived have chosen, and everyone else is where they were.
pub spec fn have_chosen(was: [Guest], now: [Guest], floes: [Floe]) -> Bool {
  every at in 0..now.size {
    if must_choose(was, at, floes) {
      has_chosen_well(was, now, at, floes)
    } else {
      now[at] == was[at]
    }
  }
}

pub spec fn must_choose(was: [Guest], at: Int, floes: [Floe]) -> Bool {
  require at >= 0

  at >= was.size
    or (was[at].plate() is some(id)
      and every floe in floes { floe.id != id or not floe.raft.can_bear(was[at].seal) })
}

pub spec fn has_chosen_well(was: [Guest], now: [Guest], at: Int, floes: [Floe]) -> Bool {
  require 0 <= at < now.size

  free = floes.filter(floe => is_free_for(was, now, at, floe, floes))
  is_best_of(now[at].seal, free, now[at].fate)
}

// It has the smallest of these that bears it. If none does, it's lost, and for the right reason.
pub spec fn is_best_of(seal: Seal, free: [Floe], fate: Fate) -> Bool {
  match fate {
    :resting(berth) => any chosen in free {
      chosen.id == berth.plate
        and chosen.raft.can_bear(seal)
        and berth.is_snug == (2 * chosen.raft.kilos <= 3 * seal.kilos)
        and every floe in free {
          not floe.raft.can_bear(seal) or chosen.raft.kilos <= floe.raft.kilos
        }
    }
    :lost(:too_small) => every floe in free { floe.raft.kilos < seal.kilos }
    :lost(:not_pancakes) => (any floe in free { floe.raft.kilos >= seal.kilos })
      and every floe in free { floe.raft.kilos < seal.kilos or not floe.raft.is_pancake }
    :floated(_) => false
  }
}

// When this seal's turn came, nobody had stayed on the plate, or chosen it first.
pub spec fn is_free_for(was: [Guest], now: [Guest], at: Int, floe: Floe, floes: [Floe]) -> Bool {
  require 0 <= at < now.size

  every other, guest in now {
    guest.plate() != floe.id or (must_choose(was, other, floes) and not goes_before(now, other, at))
  }
}

// The heaviest goes first. The list is in order of arrival, so among equals, the earlier party
// does.
pub spec fn goes_before(guests: [Guest], first: Int, second: Int) -> Bool {
  require 0 <= first < guests.size, 0 <= second < guests.size

  (kilos, other_kilos) = (guests[first].seal.kilos, guests[second].seal.kilos)
  kilos > other_kilos or (kilos == other_kilos and first < second)
}

// Each seal counts once, by its one fate.
pub spec fn score_of(guests: [Guest], is_over: Bool) -> Int {
  guests.sum(guest => match guest.fate {
    :floated(berth) => guest.seal.kilos * (1 + Int(berth.is_snug))
    :resting(berth) => if is_over { guest.seal.kilos * (1 + Int(berth.is_snug)) } else { 0 }
    :lost(_) => 0
  })
}
