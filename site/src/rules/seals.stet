// The seals, and the order in which a party of them chooses.

pub table Seal | title: Str     | kilos: Int {
  pup          | "Pup"          | 30
  ringed       | "Ringed seal"  | 60
  ribbon       | "Ribbon seal"  | 90
  harp         | "Harp seal"    | 140
  hooded       | "Hooded seal"  | 240
  bearded      | "Bearded seal" | 360
}

// A party lines up with its heaviest seal first.
pub type Party { pub readonly seals: List<Seal> }
  claim every later in 0..@seals.size {
    every earlier in 0..later { @seals[earlier].kilos >= @seals[later].kilos }
  }

pub fn Party.new(seals: [Seal]) -> Party {
  claim is_permutation(result.seals, seals)

  Party { seals: seals.sorted_by(seal => -seal.kilos) }
}
