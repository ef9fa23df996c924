import ./levels { Level }
import ./sea { Weather, sea_of }
import ./season { calm_sea, pancakes, season_on }

fn begun(level: Level) -> Game {
  var game = Game(level)
  game.begin()
  game
}

test "the first advice suits the ice that a level starts with" {
  expect advice(begun(:mothers)) == :grow(:ribbon)
  expect advice(begun(:great_sheet)) == :snap
  expect advice(begun(:first_ice)) == :round_off
}

test "someone who only follows the advice, a little late, wins every level" {
  var game = begun(each(Level.all))
  while game.stage == :approaching {
    is_raised = advice(game) is :round_off | :snap
    for _ in 0..15 { _ = game.tick(is_raised) }

    game.call_in()
  }

  expect game.has_room_for_all()
}

test "a season's advice counts only the free plates" {
  expect season_advice(season_on(calm_sea([95, 135]), [], [:ribbon, :ribbon])) == :call_in
  expect season_advice(season_on(calm_sea([95, 135]), [[:ringed]], [:ribbon, :ribbon]))
    == :grow(:ribbon)
}

// A season whose seas are as steep as a real one's, where a full swell snaps a pancake of 250 kg.
fn season_among(plates: [Plate], resting: [Seal], next: [Seal]) -> Season {
  season_on(sea_of(Weather { cold: 0.0 }, plates), resting.map(seal => [seal]), next)
}

test "two pups with one plate are told to snap it only if a full swell can" {
  expect season_advice(season_among(pancakes([100]), [], [:pup, :pup])) == :grow(:pup)
  expect season_advice(season_among(pancakes([300]), [], [:pup, :pup])) == :snap
}

test "a wide plate is no reason to snap if it's taken, or if its halves wouldn't serve" {
  expect season_advice(season_among(pancakes([100, 300]), [:harp], [:pup, :pup])) == :grow(:pup)
  expect season_advice(season_among(pancakes([100, 300]), [], [:harp, :pup, :pup])) == :grow(:pup)
}

test "a crack under a resting seal comes before any other advice, until it has healed" {
  // Its halves would still bear the pup, and the next party has its places.
  sea = sea_of(Weather { cold: 0.0, full_span: 105.0 }, pancakes([200]))
  var season = season_on(sea, [[:pup]], [])
  while season.sea.plates[0].strain == 0.0 {
    expect season_advice(season) == :call_in
    _ = season.tick(true)
  }

  expect season_advice(season) == :spare(:pup)
  for _ in 0..30 { _ = season.tick(false) }

  expect season_advice(season) == :call_in
}
