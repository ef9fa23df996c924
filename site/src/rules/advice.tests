import random
import ../words
import ./levels { Level }
import ./sea { Weather, ticks_per_second }
import ./season { pancakes, season_on, steep_waves, with_plates }
import ./session { Session, follow_the_hint, ticks_between_hints }

fn begun(level: Level) -> Game {
  var game = Game(level)
  game.begin()
  game
}

test "the first advice suits the ice that a level starts with" {
  expect level_advice(begun(:mothers)) == :grow(:ribbon)
  expect level_advice(begun(:great_sheet)) == :snap
  expect level_advice(begun(:first_ice)) == :round_off
}

// `pace` is the ticks from one reading of the hint to the next.
fn does_the_hint_win(level: Level, pace: Int, seconds_at_briefing: Int = 0) -> Bool {
  var session = Session.level(Game(level))
  for _ in 0..seconds_at_briefing * ticks_per_second { _ = session.tick(false) }

  session.begin()
  while session.phase() == :playing { follow_the_hint(edit session, pace) }

  session.has_room_for_all()
}

test "someone who only follows the advice, a little late, wins every level" {
  expect does_the_hint_win(each(Level.all), pace: 15)
}

test "following the hint wins every level, if it's begun at once" {
  expect does_the_hint_win(each(Level.all), pace: ticks_between_hints)
}

test "following the hint sees a snap through while other plates crack, and so wins" {
  (level, seconds) = each(
    (Level.whole_colony, 9),
    (Level.whole_colony, 10),
    (Level.whole_colony, 13),
    (Level.steep_seas, 12),
    (Level.steep_seas, 29),
  )
  expect does_the_hint_win(level, pace: ticks_between_hints, seconds_at_briefing: seconds)
}

test "a season's advice counts only the free plates" {
  expect season_advice(season_on(pancakes([95, 135]), [], next: [:ribbon, :ribbon])) == :call_in
  expect season_advice(season_on(pancakes([95, 135]), [[:ringed]], next: [:ribbon, :ribbon]))
    == :grow(:ribbon)
}

// They're as steep as a real season's, where a full swell snaps a pancake of 250 kg.
const real_waves = Weather { cold: 0.0 }

test "two pups with one plate are told to snap it only if a full swell can" {
  (kilos, wanted) = each((100, Advice.grow(:pup)), (300, Advice.snap))
  season = season_on(pancakes([kilos]), [], next: [:pup, :pup], weather: real_waves)
  expect season_advice(season) == wanted
}

test "a wide plate is no reason to snap if it's taken, or if its halves wouldn't serve" {
  plates = pancakes([100, 300])
  taken = season_on(plates, [[:harp]], next: [:pup, :pup], weather: real_waves)
  needed = season_on(plates, [], next: [:harp, :pup, :pup], weather: real_waves)
  expect season_advice(taken) == :grow(:pup) and season_advice(needed) == :grow(:pup)
}

test "a crack under a resting seal comes before any other advice, until it has healed" {
  // Its halves would still bear the pup, and the next party has its places.
  var season = season_on(pancakes([200]), [[:pup]], next: [], weather: steep_waves)
  while season.sea.plates[0].strain == 0.0 {
    expect season_advice(season) == :call_in
    _ = season.tick(true)
  }

  expect season_advice(season) == :crack_under(:pup)
  for _ in 0..30 { _ = season.tick(false) }

  expect season_advice(season) == :call_in
}

// Holds the swell until these plates, and no others, have cracks, and returns the hint's words.
fn hint_once_cracked(edit season: Season, ids: [Int]) -> Text {
  while season.sea.plates.filter(plate => plate.strain > 0.0).map(plate => plate.id) != ids {
    expect not season.tick(true).any(event => event is :snap(..))
  }

  words.hint(season_advice(season))
}

test "the hint names the seal whose plate is cracking, and not the one that came first" {
  var season = season_on(pancakes([40, 300]), [[:pup], [:harp]], next: [], weather: real_waves)
  expect season.colony.taken() == [40, 300]
  expect hint_once_cracked(edit season, [300])
    == "The plate under a harp seal is cracking. Let go for a moment!"
}

test "once two seals' plates are cracking, the hint names the one that came first" {
  var season = season_on(pancakes([300, 310]), [[:pup], [:harp]], next: [], weather: real_waves)
  expect season.colony.taken() == [300, 310]
  expect hint_once_cracked(edit season, [310])
    == "The plate under a harp seal is cracking. Let go for a moment!"
  expect hint_once_cracked(edit season, [300, 310])
    == "The plate under a pup is cracking. Let go for a moment!"
}

// Each different piece of advice, as the swell is held until a plate snaps.
fn advice_until_a_snap(take season: Season) -> List<Advice> {
  var told: List<Advice> = [season_advice(season)]
  while not season.tick(true).any(event => event is :snap(..)) {
    if told.last() != season_advice(season) { told.push(season_advice(season)) }
  }

  told
}

test "a crack in another free plate doesn't stop the hint asking for a snap" {
  // The hooded seal needs the whole of the smaller plate, and both crack.
  season = season_on(pancakes([300, 500]), [], next: [:hooded, :pup, :pup], weather: real_waves)
  expect advice_until_a_snap(season) == [:snap]
}

test "a crack under a resting seal does stop it" {
  season = season_on(pancakes([300, 310]), [[:harp]], next: [:pup, :pup], weather: real_waves)
  expect advice_until_a_snap(season) == [:snap, :crack_under(:harp)]
}

test "a party with a plate for each seal is warned when one that it needs cracks" {
  season = season_on(pancakes([300, 310]), [], next: [:hooded, :pup], weather: real_waves)
  expect advice_until_a_snap(season) == [:call_in, :ease_off]
}

test "so is one that's short of plates, if none is worth snapping" {
  season = season_on(pancakes([100, 300]), [], next: [:hooded, :pup, :pup], weather: real_waves)
  expect advice_until_a_snap(season) == [:grow(:pup), :ease_off]
}

test "whichever free plates are cracking, it asks for a snap just if it would with none" (
  seed: Int,
) {
  var rng = random.new(seed)
  for _ in 0..20 {
    // A plate's id is its size, so no two sizes are the same.
    sizes = List.filled_by(1 + rng.below(5), at => 30 + 10 * rng.below(120) + at)
    party = List.filled_by(2 + rng.below(5), _ => Seal.all[rng.below(Seal.all.size)])
    resting = List<List<Seal>>.filled(rng.below(2), [:pup])
    whole = season_on(pancakes(sizes), resting, next: party, weather: real_waves)

    var plates = copy whole.sea.plates
    for edit plate in plates {
      if rng.chance(0.5) and not whole.colony.taken().has(plate.id) { plate.bend(0.0, 0.5) }
    }

    cracked = with_plates(whole, plates)
    expect (season_advice(cracked) == :snap) == (season_advice(whole) == :snap)
  }
}
