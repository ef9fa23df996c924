import ./levels { Level }

fn begun(level: Level) -> Game {
  var game = Game(level)
  game.begin()
  game
}

test "the first advice suits the ice that a level starts with" {
  expect advice(begun(:mothers)) == :grow(:ribbon)
  expect advice(begun(:great_sheet)) == :snap
  expect advice(begun(:first_ice)) == :round_off
}

test "someone who only follows the advice, a little late, wins every level" {
  var game = begun(each(Level.all))
  while game.stage == :approaching {
    is_raised = advice(game) is :round_off | :snap
    for _ in 0..15 { _ = game.tick(is_raised) }

    game.call_in()
  }

  expect game.has_room_for_all()
}
