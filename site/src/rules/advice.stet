// What the player had best do next.
import ./game { Game }
import ./plate { Plate }
import ./seals { Party, Seal }
import ./season { Season }
import ./seating { Raft, seat }
import ./swell { Swell }

// `spare` is for a seal that's resting on a plate with a crack in it.
pub type Advice = call_in | ease_off | spare(seal: Seal) | round_off | snap | grow(seal: Seal)

pub fn level_advice(game: Game) -> Advice {
  // It never says that everyone has a place unless it's so.
  claim if result == :call_in { game.has_room_for_all() }
  claim if result == :snap {
    any plate in game.sea.plates {
      is_worth_snapping(plate, game.sea.weather.full_span, game.party)
    }
  }

  advice_for(game.party, game.sea.plates, game.sea.weather.full_span, game.has_room_for_all())
}

// Those who are resting come first, and the party that's on its way can only have what's free.
pub fn season_advice(season: Season) -> Advice {
  claim if result == :call_in { season.has_room_for_all() }
  claim (result is :spare(_)) == any plate in season.sea.plates {
    plate.strain > 0.0 and any guest in season.colony.guests { guest.plate() == plate.id }
  }

  claim if result == :snap {
    any plate in season.sea.plates {
      is_worth_snapping(plate, season.sea.weather.full_span, season.party)
        and every guest in season.colony.guests { guest.plate() != plate.id }
    }
  }

  cracking = season.sea.plates.filter(plate => plate.strain > 0.0)
  for guest in season.colony.guests {
    if cracking.any(plate => guest.plate() == plate.id) { return :spare(guest.seal) }
  }

  taken = season.colony.taken()
  free = season.sea.plates.filter(plate => not taken.has(plate.id))
  advice_for(season.party, free, season.sea.weather.full_span, season.has_room_for_all())
}

// It's too wide to ride a full swell, and half of it would bear one of the party.
spec fn is_worth_snapping(plate: Plate, full_span: F64, party: Party) -> Bool {
  plate.outline.span > Swell { height: 1.0 }.safe_span(full_span)
    and any seal in party.seals { plate.kilos() >= 2 * seal.kilos }
}

fn advice_for(party: Party, plates: [Plate], full_span: F64, has_room_for_all: Bool) -> Advice {
  claim result is not :spare(_) and (result != :call_in or has_room_for_all)
  claim if result == :snap {
    any plate in plates { is_worth_snapping(plate, full_span, party) }
  }

  hopes = seat(party, plates.map(once_rounded))
  left_out = hopes.find(none).map(turn => party.seals[turn])

  // A swell that's high enough to snap one plate cracks others, so a snap comes before a warning.
  for turn, hope in hopes {
    plate = plates[hope else continue]
    if left_out is some(seal) and can_spare_half(plate, seal) {
      if can_spare_half(plate, party.seals[turn]) and plate.outline.span > full_span {
        return :snap
      }
    }
  }

  for turn, hope in hopes {
    if hope is some(at) and is_at_risk(plates[at], party.seals[turn]) { return :ease_off }
  }

  if has_room_for_all { return :call_in }
  :grow(left_out else return :round_off)
}

// A guess at the pancake that a plate will become. A rough one loses about a third on the way.
fn once_rounded(plate: Plate) -> Raft {
  loss = if plate.is_pancake() { 0.0 } else { 0.33 - 0.28 * plate.rim }
  Raft { kilos: (F64(plate.kilos()) * (1.0 - loss)).to_int_clamped(0), is_pancake: true }
}

fn can_spare_half(plate: Plate, seal: Seal) -> Bool { plate.kilos() >= 3 * seal.kilos }

fn is_at_risk(plate: Plate, seal: Seal) -> Bool {
  plate.strain > 0.0 and not can_spare_half(plate, seal)
}
