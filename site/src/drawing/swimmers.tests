import ../rules/point { distance }
import ./ice

fn swimmers_of(game: Game) -> List<Swimmer> {
  poses = game.sea.plates.map(plate => ice.pose_of(plate, game.sea.swell, 0.0))
  locate(game, poses, point(250.0, 200.0), 0.0)
}

test "seals stay in the water until they arrive, and then each lies on the plate that it chose" {
  var game = Game(:mothers)
  game.begin()
  while game.phase == :playing {
    expect not swimmers_of(game).any(swimmer => swimmer.is_on_ice())
    _ = game.tick(true)
  }

  for _ in 0..120 { _ = game.tick(false) }

  // A swell with no calm leaves only small pancakes, so the mothers have none.
  expect swimmers_of(game).map(swimmer => swimmer.is_on_ice())
    == [false, false, false, true, true, true]
  for turn, place in game.places() {
    at = place else continue
    expect distance(swimmers_of(game)[turn].spot, game.sea.plates[at].outline.center) < 1e-6
  }
}
