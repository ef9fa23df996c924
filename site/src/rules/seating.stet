// Which seal rests on which plate.
import ./seals { Party, Seal }

// A plate as a seal sees it. Its size is given as the weight that it would carry as a pancake.
pub data Raft { kilos: Int, is_pancake: Bool }

// A plate with no round, raised rim tips and floods, however large it is.
pub fn Raft.can_bear(self, seal: Seal) -> Bool {
  claim result == (@is_pancake and seal.kilos <= @kilos)

  @is_pancake and @kilos >= seal.kilos
}

// For each seal of a party, the position of its raft, or none if it stays in the water.
pub type Places = List<Int?>

pub fn seat(party: Party, rafts: [Raft]) -> Places {
  claim is_fair(party, rafts, result)

  // No seal is left swimming beside an empty raft that would bear it, or one that a lighter seal
  // has taken.
  claim every turn, seal in party.seals {
    every at, raft in rafts {
      if result[turn] is none and raft.can_bear(seal) {
        any other in 0..result.size {
          result[other] == at and party.seals[other].kilos >= seal.kilos
        }
      }
    }
  }

  var places = List<Int?>()
  for seal in party.seals { places.push(smallest_free(seal, rafts, places)) }

  places
}

// The whole rule: every seal has its turn, heaviest first, and no raft is counted twice.
pub spec fn is_fair(party: Party, rafts: [Raft], places: [Int?]) -> Bool {
  places.size == party.seals.size
    and (every turn in 0..places.size {
      is_best_choice(party.seals[turn], rafts, places[..turn], places[turn])
    })
    and (every later in 0..places.size {
      every earlier in 0..later { places[later] is none or places[earlier] != places[later] }
    })
}

spec fn is_best_choice(seal: Seal, rafts: [Raft], taken: [Int?], choice: Int?) -> Bool {
  match choice {
    none => every at, raft in rafts { taken.has(at) or not raft.can_bear(seal) }
    some(chosen) => 0 <= chosen < rafts.size
      and not taken.has(chosen)
      and rafts[chosen].can_bear(seal)
      and (every at, raft in rafts {
        taken.has(at) or not raft.can_bear(seal) or rafts[chosen].kilos <= raft.kilos
      })
  }
}

pub fn smallest_free(seal: Seal, rafts: [Raft], taken: [Int?]) -> Int? {
  claim is_best_choice(seal, rafts, taken, result)

  var best: Int? = none
  for at, raft in rafts {
    // It's the right choice among the rafts that have been looked at.
    invariant is_best_choice(seal, rafts[..at], taken, best)

    if taken.has(at) or not raft.can_bear(seal) { continue }
    if best is some(smallest) and rafts[smallest].kilos <= raft.kilos { continue }
    best = at
  }

  best
}
