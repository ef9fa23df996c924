// What a season's number fixes: the ice that it starts with, and every party.
import random { Rng }
import ./plate { area_for }
import ./sea { Sea, Weather, ticks_per_second }
import ./seals { Party, Seal }
import ./shapes

pub const last_season = 9999

pub type SeasonNumber = Int where 1 <= it <= last_season

pub fn parse_number(text: Str) -> SeasonNumber? {
  SeasonNumber.of(try text.trim().parse_digits(10))
}

const weather = Weather { cold: 1.5, most_kilos: 3800.0 }

pub fn starting_sea(number: SeasonNumber) -> Sea {
  var rng = random.stream(number, 0)
  var sea = Sea(weather, shapes.scatter(edit rng, 36, area_for(38.0)), number)

  // The plates are laid out roughly, and need a moment to float apart.
  for _ in 0..2 * ticks_per_second { sea.rest() }

  sea
}

const first_kilos = 150.0
const extra_kilos_per_party = 30.0

// Each party has a stream of numbers to itself, so nothing that the player does can change it.
pub fn party(number: SeasonNumber, party_number: Int) -> Party {
  require party_number >= 1

  var rng = random.stream(number, party_number)
  kilos = first_kilos + extra_kilos_per_party * F64(party_number - 1) * (0.8 + 0.4 * rng.float())

  // It's the nearest to that weight of many drafts. The heavy kinds only come later.
  kinds = Seal.all.filter(seal => F64(seal.kilos) < 0.65 * kilos)
  drafts = List.filled_by(200, _ => draft(edit rng, kinds))
  Party(drafts.sorted_by(seals => (F64(seals.sum(seal => seal.kilos)) - kilos).abs())[0])
}

fn draft(edit rng: Rng, kinds: [Seal]) -> List<Seal> {
  List.filled_by(2 + rng.below(5), _ => kinds[rng.below(kinds.size)])
}
