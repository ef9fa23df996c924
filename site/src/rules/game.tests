import random
import ./plate { area_for }
import ./point { point }
import ./sea { Weather }
import ./shapes

// A game whose ice is a row of plates with full rims, each given as its kilos and its stretch.
fn game_with(party: Party, plates: [(F64, F64)], seconds: Int) -> Game {
  var rng = random.new(1)
  outlines = List.filled_by(plates.size, at => {
    (kilos, stretch) = plates[at]
    shapes.polygon(edit rng, point(150.0 * F64(at), 0.0), area_for(kilos), 40, stretch)
  })

  sea = Sea(Weather {}, outlines, 1, rim: 1.0)
  Game { level: :first_ice, party, sea, phase: :playing, ticks_left: seconds * ticks_per_second }
}

test "the clock waits for the game to begin, and the party arrives when it runs out" {
  var game = Game(:first_ice)
  _ = game.tick(true)
  expect game.seconds_left() == 60 and game.sea.swell.height == 0.0
  game.begin()
  for _ in 0..60 * ticks_per_second - 1 { _ = game.tick(false) }

  expect game.phase == :playing and game.seconds_left() == 1
  _ = game.tick(false)
  game.begin()
  expect game.phase == :over and game.seconds_left() == 0
}

test "a party can't be called in while one of them has no place" {
  var game = game_with(Party([:pup, :harp]), [(100.0, 1.0), (90.0, 1.0)], 30)
  game.call_in()
  expect game.phase == :playing and game.places() == [none, 1]
  expect game.stars().count() == 0
}

test "the second star goes by the chosen plates alone, and the third by the clock" {
  // A stretch of 1.14 makes a pancake that's about 87% round.
  (fine, oval) = (1.0, 1.14)
  party = Party([:pup])
  expect game_with(party, [(40.0, fine), (90.0, oval)], 20).stars()
    == Stars { all_rest: true, is_round: true, is_early: true }
  expect game_with(party, [(90.0, fine), (40.0, oval)], 19).stars()
    == Stars { all_rest: true, is_round: false, is_early: false }
}

test "the third star lasts for as long as the clock shows 20, and not a tick longer" {
  var game = game_with(Party([:pup]), [(40.0, 1.0)], 20)
  for _ in 0..ticks_per_second - 1 { _ = game.tick(true) }

  // There are 19.03 seconds left.
  expect game.ticks_left == 571 and game.seconds_left() == 20 and game.stars().is_early
  _ = game.tick(true)
  expect game.seconds_left() == 19 and game.stars().all_rest and not game.stars().is_early
}

test "one chosen plate that's just under 90% round loses the second star" {
  // A stretch of s leaves a plate about 1/s round.
  (stretch, is_round) = each((1.1, true), (1.11, false))
  game = game_with(Party([:pup, :ringed, :harp]), [(40.0, 1.0), (70.0, stretch), (150.0, 1.0)], 30)
  expect (game.least_roundness() else 0.0).is_near(0.9, 0.006)
  expect game.stars() == Stars { all_rest: true, is_round, is_early: true }
}

test "once the party has arrived, nothing changes its places or its stars" {
  var game = game_with(Party([:pup, :ringed]), [(70.0, 1.0), (40.0, 1.0), (65.0, 1.0)], 30)
  game.call_in()
  for _ in 0..60 * ticks_per_second { expect game.tick(true).is_empty() }

  expect game.phase == :over and game.places() == [2, 1] and game.stars().count() == 3
}

expect Game.showcase().has_room_for_all()
