// How far model players get in seasons 1 to 20. README.md gives these figures.
import ./advice { season_advice }
import ./almanac { SeasonNumber }
import ./season { Season }

fn begun(number: SeasonNumber) -> Season {
  var season = Season(number)
  season.begin()
  season
}

fn play_steadily(number: SeasonNumber, is_raised: Bool, calls_in: Bool) -> Season {
  var season = begun(number)
  while season.phase() == :playing {
    _ = season.tick(is_raised)
    if calls_in { season.call_in() }
  }

  season
}

// It reads the hint as often as the page renews it, and does just what that says.
fn follow_the_hint(number: SeasonNumber) -> Season {
  var season = begun(number)
  while season.phase() == :playing {
    hint = season_advice(season)
    if hint == :call_in { season.call_in() }
    for _ in 0..12 { _ = season.tick(hint is :round_off | :snap) }
  }

  season
}

// How many of the seasons ended at each of the first four parties.
fn endings(is_raised: Bool, calls_in: Bool) -> List<Int> {
  reached = List.filled_by(20, at => play_steadily(at + 1, is_raised, calls_in).party_number)
  expect reached.all(party => party <= 4)
  List.filled_by(4, at => reached.count(party => party == at + 1))
}

test "never holding or always holding ends each season by its fourth party" {
  set_time_limit(240s)

  (is_raised, calls_in) = each((false, true), (true, true), (true, false))
  expect endings(is_raised, calls_in) == if is_raised { [0, 18, 2, 0] } else { [13, 7, 0, 0] }
}

test "following the hint sees the eighth party arrive in at least half of the seasons" {
  set_time_limit(240s)

  seasons = List.filled_by(20, at => follow_the_hint(at + 1))
  long = seasons.count(season => season.colony.guests.any(guest => guest.party == 8))
  expect long >= 10

  reached = seasons.map(season => season.party_number).sorted()
  expect (long, reached[0], reached[10], reached[19]) == (15, 5, 9, 13)
}
