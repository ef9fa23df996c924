import ./levels { Level }
import ./sea { Weather, sea_of }
import ./season { calm_sea, pancakes, season_on }

fn begun(level: Level) -> Game {
  var game = Game(level)
  game.begin()
  game
}

test "the first advice suits the ice that a level starts with" {
  expect advice(begun(:mothers)) == :grow(:ribbon)
  expect advice(begun(:great_sheet)) == :snap
  expect advice(begun(:first_ice)) == :round_off
}

test "someone who only follows the advice, a little late, wins every level" {
  var game = begun(each(Level.all))
  while game.stage == :approaching {
    is_raised = advice(game) is :round_off | :snap
    for _ in 0..15 { _ = game.tick(is_raised) }

    game.call_in()
  }

  expect game.has_room_for_all()
}

test "a season's advice counts only the free plates" {
  expect season_advice(season_on(calm_sea([95, 135]), [], [:ribbon, :ribbon])) == :call_in
  expect season_advice(season_on(calm_sea([95, 135]), [[:ringed]], [:ribbon, :ribbon]))
    == :grow(:ribbon)
}

test "a crack under a resting seal comes before any other advice, until it has healed" {
  // Its halves would still bear the pup, and the next party has its places.
  sea = sea_of(Weather { cold: 0.0, full_span: 105.0 }, pancakes([200]))
  var season = season_on(sea, [[:pup]], [])
  while season.sea.plates[0].strain == 0.0 {
    expect season_advice(season) == :call_in
    _ = season.tick(true)
  }

  expect season_advice(season) == :spare(:pup)
  for _ in 0..30 { _ = season.tick(false) }

  expect season_advice(season) == :call_in
}
