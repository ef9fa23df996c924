import ./audit { expect_lawful }
import ./game { Game }
import ./samples { is_convex, water_between }

// Whether there's a plate for each seal, allowing for the share that's lost in rounding one, and
// for snapping those that are far too large.
fn has_ice_for_all(game: Game, loss: F64) -> Bool {
  var sizes = game.sea.plates.map(plate => F64(plate.kilos()) * (1.0 - loss * (1.0 - plate.rim)))
  for seal in game.party.seals {
    sizes.sort()
    var size = sizes.pop() else return false
    while size > 3.0 * F64(seal.kilos) {
      size /= 2.0
      sizes.push(size)
    }

    if size < F64(seal.kilos) { return false }
  }

  true
}

// Whether one of the largest plates is cracking, and its halves would be too small for its seal.
fn is_losing_a_place(game: Game) -> Bool {
  largest = game.sea.plates.sorted_by(plate => -plate.kilos())
  any at in 0..min(game.party.seals.size, largest.size) {
    largest[at].strain > 0.3 and largest[at].kilos() < 3 * game.party.seals[at].kilos
  }
}

// Plays as someone careful would, who looks at the sea three times a second.
fn play_carefully(take game: Game, margin: F64, wants_round: Bool = false) -> Game {
  game.begin()
  var is_shaping = false
  while game.stage == :approaching {
    is_shaping = has_ice_for_all(game, if is_shaping { 0.0 } else { margin })
    is_raised = is_shaping and not is_losing_a_place(game)
    for _ in 0..10 { _ = game.tick(is_raised) }

    if not wants_round or game.stars().is_round { game.call_in() }
  }

  game
}

fn audited_tick(edit game: Game, is_raised: Bool) {
  (before, is_in_play) = (game.sea, game.stage == :approaching)
  events = game.tick(is_raised)
  if is_in_play { expect_lawful(before, game.sea, events) }
}

fn play_steadily(level: Level, is_raised: Bool) -> Game {
  var game = Game(level)
  game.begin()
  while game.stage == :approaching {
    audited_tick(edit game, is_raised)
    game.call_in()
  }

  game
}

test "a careful player can earn all three stars on every level" {
  level = each(Level.all)
  expect [0.25, 0.35, 0.45].any(
    margin => play_carefully(Game(level), margin, wants_round: true).stars().count() == 3
  )
}

test "a calm alone seats nobody, and a swell alone only wins the first level" {
  set_time_limit(120s)

  level = each(Level.all)
  expect play_steadily(level, false).places().all(place => place is none)
  expect play_steadily(level, true).has_room_for_all() == (level == :first_ice)
}

// Whether one plate's center is on another, which the bouncing should soon put right.
fn has_pile_up(game: Game) -> Bool {
  plates = game.sea.plates
  plates.any(top => plates.any(under => {
    under.id != top.id and water_between(under.outline, top.outline.center) == 0.0
  }))
}

test "no rhythm leaves a level with broken, lost, piled-up or countless plates" {
  set_time_limit(120s)

  var game = Game(each(Level.all)), rng = random.new(each(0..3))
  game.begin()
  while game.stage == :approaching {
    is_raised = rng.chance(0.5)
    for _ in 0..rng.between(5, 400) { audited_tick(edit game, is_raised) }

    expect game.sea.plates.size < 120
    for plate in game.sea.plates {
      expect is_convex(plate.outline) and plate.outline.corners.size < 64
      expect plate.outline.center.length() < 700.0
    }
  }

  for _ in 0..90 { _ = game.tick(false) }

  expect not has_pile_up(game)
}
