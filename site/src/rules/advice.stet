// What the player had best do next.
import ./game { Game }
import ./plate { Plate }
import ./seals { Seal }
import ./seating { Raft, seat }

pub type Advice = call_in | ease_off | round_off | snap | grow(seal: Seal)

pub fn advice(game: Game) -> Advice {
  // It never says that everyone has a place unless it's so.
  claim if result == :call_in { game.has_room_for_all() }

  hopes = seat(game.party, game.sea.plates.map(once_rounded))
  for turn, hope in hopes {
    if hope is some(at) and is_at_risk(game.sea.plates[at], game.party.seals[turn]) {
      return :ease_off
    }
  }

  if game.has_room_for_all() { return :call_in }
  left_out = game.party.seals[hopes.find(none) else return :round_off]
  for turn, hope in hopes {
    if hope is some(at) and can_spare_half(game.sea.plates[at], game.party.seals[turn]) {
      if can_spare_half(game.sea.plates[at], left_out) { return :snap }
    }
  }

  :grow(left_out)
}

// A guess at the pancake that a plate will become. A rough one loses about a third on the way.
fn once_rounded(plate: Plate) -> Raft {
  loss = if plate.is_pancake() { 0.0 } else { 0.33 - 0.28 * plate.rim }
  Raft { kilos: (F64(plate.kilos()) * (1.0 - loss)).to_int_clamped(0), is_pancake: true }
}

fn can_spare_half(plate: Plate, seal: Seal) -> Bool { plate.kilos() >= 3 * seal.kilos }

fn is_at_risk(plate: Plate, seal: Seal) -> Bool {
  plate.strain > 0.0 and not can_spare_half(plate, seal)
}
