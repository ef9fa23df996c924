// What the player had best do next.
import ./game { Game }
import ./plate { Plate }
import ./seals { Party, Seal }
import ./season { Season }
import ./seating { Raft, seat }
import ./swell { Swell }

// The most urgent comes first, and the hint gives the first that applies.
pub type Advice =
  | crack_under(seal: Seal)  // A resting seal's plate is cracking.
  | snap                     // There are too few plates, and a wide one would make two.
  | ease_off                 // A plate that the party needs is cracking.
  | call_in                  // Every seal of the party has a place.
  | grow(seal: Seal)         // No plate is large enough for this seal.
  | round_off                // There's enough ice, but too little of it is pancakes.

pub fn level_advice(game: Game) -> Advice {
  // It never says that everyone has a place unless it's so.
  claim if result == :call_in { game.has_room_for_all() }
  claim if result == :snap {
    any plate in game.sea.plates {
      is_worth_snapping(plate, game.sea.weather.full_span, game.party)
    }
  }

  party_advice(game.party, game.sea.plates, game.sea.weather.full_span, game.has_room_for_all())
}

// Those who are resting come first, and the party that's on its way can only have what's free.
pub fn season_advice(season: Season) -> Advice {
  claim if result == :call_in { season.has_room_for_all() }
  claim (result is :crack_under(_)) == any plate in season.sea.plates {
    plate.strain > 0.0 and any guest in season.colony.guests { guest.plate() == plate.id }
  }

  claim if result == :snap {
    any plate in season.sea.plates {
      is_worth_snapping(plate, season.sea.weather.full_span, season.party)
        and every guest in season.colony.guests { guest.plate() != plate.id }
    }
  }

  cracking = season.sea.plates.filter(plate => plate.strain > 0.0)
  for guest in season.colony.guests {
    if cracking.any(plate => guest.plate() == plate.id) { return :crack_under(guest.seal) }
  }

  free = season.free_plates()
  party_advice(season.party, free, season.sea.weather.full_span, season.has_room_for_all())
}

// `plates` are the ones that the party may choose from.
fn party_advice(party: Party, plates: [Plate], full_span: F64, has_room_for_all: Bool) -> Advice {
  claim result is not :crack_under(_) and (result != :call_in or has_room_for_all)
  claim if result == :snap {
    any plate in plates { is_worth_snapping(plate, full_span, party) }
  }

  // A seal's hope is the plate that it would choose if they were all pancakes.
  hopes = seat(party, plates.map(once_rounded))
  left_out = hopes.find(none).map(turn => party.seals[turn])

  // A swell that's high enough to snap one plate cracks others, so a snap comes before a warning.
  if left_out is some(seal) and would_a_snap_seat(seal, party, hopes, plates, full_span) {
    return :snap
  }

  if is_a_hope_cracking(party, hopes, plates) { return :ease_off }
  if has_room_for_all { return :call_in }
  if left_out is some(seal) { return :grow(seal) }
  :round_off
}

// A guess at the pancake that a plate will become. A rough one loses about a third on the way.
fn once_rounded(plate: Plate) -> Raft {
  loss = if plate.is_pancake() { 0.0 } else { 0.33 - 0.28 * plate.rim }
  Raft { kilos: (F64(plate.kilos()) * (1.0 - loss)).to_int_clamped(0), is_pancake: true }
}

// Whether a full swell would snap some seal's hope into a half for it and a half for `left_out`.
fn would_a_snap_seat(
  left_out: Seal,
  party: Party,
  hopes: [Int?],
  plates: [Plate],
  full_span: F64,
) -> Bool {
  any turn, hope in hopes {
    hope is some(at)
      and plates[at].outline.span > full_span
      and would_half_bear(plates[at], party.seals[turn])
      and would_half_bear(plates[at], left_out)
  }
}

// A crack is no harm if half of the plate would still do.
fn is_a_hope_cracking(party: Party, hopes: [Int?], plates: [Plate]) -> Bool {
  any turn, hope in hopes {
    hope is some(at)
      and plates[at].strain > 0.0
      and not would_half_bear(plates[at], party.seals[turn])
  }
}

// A fresh half is rough, and loses about a third as it's rounded. That leaves a third of the whole
// plate, so it takes three times the seal's weight, and not twice.
fn would_half_bear(plate: Plate, seal: Seal) -> Bool { plate.kilos() >= 3 * seal.kilos }

// It's too wide to ride a full swell, and half of it would bear one of the party. What rounding
// takes is only a guess, so this asks for twice a seal's weight, below which a snap is surely in
// vain.
spec fn is_worth_snapping(plate: Plate, full_span: F64, party: Party) -> Bool {
  plate.outline.span > Swell { height: 1.0 }.safe_span(full_span)
    and any seal in party.seals { plate.kilos() >= 2 * seal.kilos }
}
