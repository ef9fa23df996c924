// Which resting seals are on thin ice, and where each could go. It only looks at a season, and
// nothing in play depends on it.
import ./colony { Floe, Guest }
import ./plate { Plate }
import ./seals { Seal }
import ./season { Season, floes_of }
import ./seating { smallest_free }

const safe_roundness = 0.88

// `guest` is the seal's position in the colony.
pub data Warning { guest: Int, spare: Floe? }

// It's in whole numbers, since as floats, 1.1 times 90 is more than 99.
fn is_thin_for(plate: Plate, seal: Seal) -> Bool {
  plate.outline.roundness() < safe_roundness or 10 * plate.kilos() < 11 * seal.kilos
}

fn is_on_thin_ice(guest: Guest, plates: [Plate]) -> Bool {
  plates.any(plate => guest.plate() == plate.id and is_thin_for(plate, guest.seal))
}

// One for each seal that's on thin ice. They get their spares in the order that seals choose.
pub fn warnings(season: Season) -> List<Warning> {
  if season.phase() == :over { return [] }
  guests = season.colony.guests
  var line = List<Int>()
  for at, guest in guests {
    if is_on_thin_ice(guest, season.sea.plates) { line.push(at) }
  }

  if line.is_empty() { return [] }
  open = uncounted_floes(season)
  var found = List<Warning>()
  for at in line.sorted_by(at => (-guests[at].seal.kilos, at)) {
    left = open.filter(floe => not found.any(warning => warning.spare?.id == floe.id))
    choice = smallest_free(guests[at].seal, left.map(floe => floe.raft), [])
    found.push(Warning { guest: at, spare: choice.map(chosen => left[chosen]) })
  }

  found
}

// No plate is counted for two seals, so one that has a gold ring can't be a spare too.
fn uncounted_floes(season: Season) -> List<Floe> {
  (taken, prospects) = (season.colony.taken(), season.prospects())
  floes_of(season.sea).filter(floe => {
    not taken.has(floe.id)
      and not prospects.any(fate => fate is :resting(berth) and berth.plate == floe.id)
  })
}
