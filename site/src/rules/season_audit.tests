// Plays whole seasons, and accounts for every plate, seal and point in each tick.
import random
import ./advice { season_advice }
import ./audit { expect_lawful }
import ./colony { Guest }
import ./seals { Seal }
import ./season { Season }
import ./thin_ice

// `gone` has the ids of the plates that have floated away, and `slips` counts the seals that fell
// in.
type Ledger { gone: Set<Int> = Set(), score: Int = 0, slips: Int = 0 }

fn worth(guest: Guest) -> Int {
  :resting(berth) = guest.fate else return 0
  guest.seal.kilos * if berth.is_snug { 2 } else { 1 }
}

fn is_borne(guest: Guest, season: Season) -> Bool {
  season.sea.plates.any(plate => {
    plate.id == guest.plate() and plate.is_pancake() and plate.kilos() >= guest.seal.kilos
  })
}

// The warnings, worked out afresh from README.md's rules, and with no plate counted twice.
fn expect_fair_warnings(season: Season) {
  (guests, plates) = (season.colony.guests, season.sea.plates)
  var counted = season.colony.taken()
  for fate in season.prospects() {
    if fate is :resting(berth) { counted.push(berth.plate) }
  }

  var expected = List<(Int, Int?)>()
  for seal in Seal.all.reversed() {
    for at, guest in guests {
      if guest.seal != seal or season.phase() == :over { continue }
      own = plates.first_where(plate => plate.id == guest.plate()) else continue
      if own.outline.roundness() >= 0.88 and own.kilos() >= seal.kilos + seal.kilos / 10 {
        continue
      }

      spare = plates
        .filter(it => it.is_pancake() and it.kilos() >= seal.kilos and not counted.has(it.id))
        .min_by(plate => plate.kilos())?.id
      if spare is some(id) { counted.push(id) }
      expected.push((at, spare))
    }
  }

  expect thin_ice.warnings(season).map(warning => (warning.guest, warning.spare?.id)) == expected
}

fn Ledger.tick(edit self, edit season: Season, is_raised: Bool) {
  before = season
  events = season.tick(is_raised)
  leaving = before.colony.guests.filter(guest => guest.leaves_at == before.now + 1)
  for plate in leaving.filter_map(guest => guest.plate()) { @gone.add(plate) }

  // But for the plates that left, it's a tick like any level's.
  var sea = copy before.sea
  sea.send_off(leaving.filter_map(guest => guest.plate()))
  expect_lawful(sea, season.sea, events, before.colony.taken())
  expect not season.sea.plates.any(plate => @gone.has(plate.id))

  for at, was in before.colony.guests {
    now = season.colony.guests[at]
    expect now == Guest { ..was, fate: now.fate }
    match was.fate {
      :resting(berth) if was.leaves_at == season.now => expect now.fate == :floated(berth)
      :resting(_) if not is_borne(was, season) => @slips += 1
      else => expect now.fate == was.fate
    }
  }

  @score += leaving.sum(worth)
  resting = season.colony.guests.filter(guest => guest.fate is :resting(_))
  expect resting.all(guest => is_borne(guest, season) and guest.leaves_at > season.now)
  expect Set.of(resting.map(guest => guest.plate())).size == resting.size
  expect season.score() == @score + if season.phase() == :over { resting.sum(worth) } else { 0 }
  expect_fair_warnings(season)
}

test "every tick of a season is lawful, for a player who mostly follows the hint" {
  set_time_limit(240s)

  number = each(1..=6)
  var season = Season(number), rng = random.new(number), ledger = Ledger {}
  season.begin()
  while season.phase() == :playing {
    is_raised = (season_advice(season) is :round_off | :snap) != rng.chance(0.15)
    for _ in 0..rng.between(5, 40) {
      if season.phase() == :playing { ledger.tick(edit season, is_raised) }
    }

    if rng.chance(0.1) { season.call_in() }
    expect season.sea.plates.size < 120
  }

  expect ledger.gone.size > 0 and ledger.slips > 0
}
