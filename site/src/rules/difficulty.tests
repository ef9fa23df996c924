// How far model players get in seasons 1 to 20. README.md gives these figures.
import ./almanac { SeasonNumber }
import ./samples { width_of }
import ./season { Season }
import ./session { Session, follow_the_hint, ticks_between_hints }

fn begun(number: SeasonNumber) -> Season {
  var season = Season(number)
  season.begin()
  season
}

fn play_steadily(number: SeasonNumber, is_raised: Bool, calls_in: Bool) -> Season {
  var season = begun(number)
  while season.phase() == :playing {
    _ = season.tick(is_raised)
    if calls_in { season.call_in() }
  }

  season
}

fn has_wide_free_plate(season: Season) -> Bool {
  taken = season.colony.taken()
  season.sea.plates.any(plate => not taken.has(plate.id) and width_of(plate.outline) > 125.0)
}

// It also checks that it's never asked for a snap in vain.
fn play_by_the_hint(number: SeasonNumber) -> Season {
  var session = Session.season(begun(number))
  loop {
    :season(season) = session else panic("the season has become a level")
    if season.phase() == :over { return season }
    if session.advice() == :snap { expect has_wide_free_plate(season) }
    follow_the_hint(edit session, ticks_between_hints)
  }
}

// The party and the score that each season ended with.
const never_holding: List<(Int, Int)> = [
  (1, 0), (1, 0), (1, 0), (1, 0), (1, 0), (1, 0), (2, 0), (1, 0), (1, 0), (2, 0), (2, 0), (1, 0),
  (1, 0), (1, 0), (2, 0), (1, 0), (2, 0), (1, 0), (2, 0), (2, 0),
]

const always_holding: List<(Int, Int)> = [
  (3, 360), (2, 240), (2, 120), (2, 60), (2, 120), (2, 300), (2, 0), (3, 300), (2, 240), (2, 60),
  (2, 60), (2, 60), (2, 240), (2, 180), (2, 60), (2, 240), (2, 60), (2, 120), (2, 60), (2, 0),
]

const following_the_hint: List<(Int, Int)> = [
  (10, 3950), (13, 6590), (7, 1980), (9, 3880), (12, 5360), (7, 2030), (11, 5260), (8, 3490),
  (12, 6170), (5, 990), (9, 2990), (8, 3070), (9, 3430), (9, 3170), (10, 4030), (6, 1560),
  (10, 4510), (7, 2490), (9, 3270), (10, 4470),
]

fn results(seasons: [Season]) -> List<(Int, Int)> {
  seasons.map(season => (season.party_number, season.score()))
}

// How many of the seasons ended at each of the first four parties.
fn endings(seasons: [Season]) -> List<Int> {
  reached = seasons.map(season => season.party_number)
  expect reached.all(party => party <= 4)
  List.filled_by(4, at => reached.count(party => party == at + 1))
}

test "never holding or always holding ends each season by its fourth party" {
  set_time_limit(240s)

  (is_raised, calls_in) = each((false, true), (true, true), (true, false))
  seasons = List.filled_by(20, at => play_steadily(at + 1, is_raised, calls_in))
  expect endings(seasons) == if is_raised { [0, 18, 2, 0] } else { [13, 7, 0, 0] }
  expect results(seasons) == if is_raised { always_holding } else { never_holding }
}

test "following the hint sees the eighth party arrive in at least half of the seasons" {
  set_time_limit(240s)

  seasons = List.filled_by(20, at => play_by_the_hint(at + 1))
  long = seasons.count(season => season.colony.guests.any(guest => guest.party == 8))
  expect long >= 10

  reached = seasons.map(season => season.party_number).sorted()
  expect (long, reached[0], reached[10], reached[19]) == (15, 5, 9, 13)
  expect results(seasons) == following_the_hint
}

test "the hint asks for no snap in vain, in seasons that run short of wide plates" {
  set_time_limit(120s)

  reached = [20, 54, 67, 89].map(number => play_by_the_hint(number).party_number)
  expect reached[1] > 8 and reached[3] > 6
}

// A letter for each 0.4 s of a game of season 20: h holds the swell, and c calls a party in.
const recorded_presses =
  ".....hhhhhhhhhhhhhhhhhhhhhhhhhhhhhhc......chhhchhhhhhhc...............hh.hhhhhhhhh.."
    + ".hhchhhhhhh....hhhhhhh.....hhhhhhhh.....hhhhh..c...............hhhhhhhhhhhhhhhhhhhc."
    + "........hhhhhhhh.hhhhhhhhhhhhh...hhhhhhc..hhhhhhhhhhhhhhhhhhhhhhhh...hhhhhhhhhhhhhhh"
    + "hhhhhhhhhhhhhhhhhhh...hc...............................................hhhhhh..hhhhh"
    + ".hhh.hhh..hhhhh.hhh..hhc...................hhhhhh..hhhhh.hh.hhh.hhh..hhhhh..c......."
    + ".........................hhhhh......hh.......hhhhh..hhhhh..hhc......................"
    + "............................hhhh.hhh..hhhh.hhh..hhhh.hhh.....hhh......hhhh..."

test "the same presses give the party and the score that they gave before thin ice was shown" {
  var season = begun(20)
  for press in recorded_presses.chars {
    if press == 'c' { season.call_in() }
    for _ in 0..12 { _ = season.tick(press == 'h') }
  }

  expect season.phase() == :over and results([season]) == [(13, 6960)]
}
