import ./audit { expect_lawful }
import ./game { Game }
import ./samples { is_convex, is_on }
import ./sea { ticks_per_second }

// Whether there's a plate for each seal, allowing for the share that's lost in rounding one, and
// for snapping those that are far too large.
fn has_ice_for_all(game: Game, loss: F64) -> Bool {
  var sizes = game.sea.plates.map(plate => F64(plate.kilos()) * (1.0 - loss * (1.0 - plate.rim)))
  for seal in game.party.seals {
    sizes.sort()
    var size = sizes.pop() else return false
    while size > 3.0 * F64(seal.kilos) {
      size /= 2.0
      sizes.push(size)
    }

    if size < F64(seal.kilos) { return false }
  }

  true
}

// Whether one of the largest plates is cracking, and its halves would be too small for its seal.
fn is_losing_a_place(game: Game) -> Bool {
  largest = game.sea.plates.sorted_by(plate => -plate.kilos())
  any at in 0..min(game.party.seals.size, largest.size) {
    largest[at].strain > 0.3 and largest[at].kilos() < 3 * game.party.seals[at].kilos
  }
}

// Plays as someone careful would, who looks at the sea three times a second.
fn play_carefully(take game: Game, margin: F64, wants_round: Bool = false) -> Game {
  game.begin()
  var is_shaping = false
  while game.phase == :playing {
    is_shaping = has_ice_for_all(game, if is_shaping { 0.0 } else { margin })
    is_raised = is_shaping and not is_losing_a_place(game)
    for _ in 0..10 { _ = game.tick(is_raised) }

    if not wants_round or game.stars().is_round { game.call_in() }
  }

  game
}

// The plates that lie over another's center, each with the one that's under it, by position.
fn piles_in(game: Game) -> List<(Int, Int)> {
  var piles = List<(Int, Int)>()
  for top, upper in game.sea.plates {
    for under, lower in game.sea.plates {
      if top != under and is_on(upper.outline, lower.outline.center) { piles.push((top, under)) }
    }
  }

  piles
}

// It remembers for how many ticks each plate's center has been covered, by the plate's id.
type Auditor { ticks_covered: Map<Int, Int> = Map() }

fn Auditor.tick(edit self, edit game: Game, is_raised: Bool) {
  (before, is_in_play) = (game.sea, game.phase == :playing)
  events = game.tick(is_raised)
  if is_in_play { expect_lawful(before, game.sea, events) }

  // The largest seal needs a plate that has come from a join.
  if game.party.seals.has(:bearded) {
    expect game.sea.plates.all(plate => plate.kilos() < 360 or not plate.cores.is_empty())
  }

  // No pile lasts, and none has a seal's place both above and below.
  var ticks_covered = Map<Int, Int>()
  for (top, under) in piles_in(game) {
    id = game.sea.plates[under].id
    ticks_covered[id] = (@ticks_covered.get(id) else 0) + 1
    expect not (game.places().has(top) and game.places().has(under))
  }

  expect ticks_covered.all((_, ticks) => ticks <= 2 * ticks_per_second)
  @ticks_covered = ticks_covered
}

fn play_steadily(level: Level, is_raised: Bool) -> Game {
  var game = Game(level), auditor = Auditor {}
  game.begin()
  while game.phase == :playing {
    auditor.tick(edit game, is_raised)
    game.call_in()
  }

  game
}

test "a careful player can earn all three stars on every level" {
  level = each(Level.all)
  expect [0.25, 0.35, 0.45].any(
    margin => play_carefully(Game(level), margin, wants_round: true).stars().count() == 3
  )
}

test "a calm alone seats nobody, and a swell alone only wins the first level" {
  set_time_limit(120s)

  level = each(Level.all)
  expect play_steadily(level, false).places().all(place => place is none)
  expect play_steadily(level, true).has_room_for_all() == (level == :first_ice)
}

test "joins take the ice far past a level's limit" {
  set_time_limit(120s)

  sea = play_steadily(:old_whiskers, false).sea
  expect sea.weather.most_kilos == 2800.0 and sea.plates.sum(plate => plate.kilos()) > 4000
}

test "no rhythm leaves a level with broken, lost, piled-up or countless plates" {
  set_time_limit(120s)

  var game = Game(each(Level.all)), rng = random.new(each(0..3)), auditor = Auditor {}
  game.begin()
  while game.phase == :playing {
    is_raised = rng.chance(0.5)
    for _ in 0..rng.between(5, 400) { auditor.tick(edit game, is_raised) }

    expect game.sea.plates.size < 120
    for plate in game.sea.plates {
      expect is_convex(plate.outline) and plate.outline.corners.size < 64
      expect plate.outline.center.length() < 700.0
    }
  }

  for _ in 0..90 { auditor.tick(edit game, false) }

  expect piles_in(game).is_empty()
}

// The number of plates, their kilos, and a sum that any change to a plate's path would upset.
fn fingerprint(level: Level) -> (Int, Int, Text) {
  var game = Game(level)
  for _ in 0..2 * ticks_per_second { _ = game.tick(false) }

  game.begin()
  while game.phase == :playing { _ = game.tick(game.seconds_left() % 20 < 11) }

  plates = game.sea.plates
  spread = plates.sum(plate => F64(plate.id) * plate.outline.center.length())
  (plates.size, plates.sum(plate => plate.kilos()), spread.to_fixed(4))
}

// These were recorded before there were seasons, which must change nothing about a level.
test fingerprint {
  :first_ice    => (30, 2261, "297665.4154")
  :mothers      => (24, 1994, "395551.8394")
  :great_sheet  => (25, 1997, "454338.6727")
  :old_whiskers => (22, 1986, "376597.3273")
  :from_nothing => (23, 1637, "436060.7285")
  :hard_frost   => (22, 2093, "733448.0175")
  :steep_seas   => (50, 1830, "2021027.2741")
  :whole_colony => (27, 2542, "685413.5186")
}
