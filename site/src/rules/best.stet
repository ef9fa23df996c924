// The best score of a finished season, which the browser keeps apart from the stars.
import json { Json }
import ./almanac { SeasonNumber }

pub type Points = Int where it >= 0

pub data Score { points: Points, season: SeasonNumber }
pub Score is Json

pub fn better(best: Score?, latest: Score) -> Score {
  claim result == latest or result == best
  claim result.points >= latest.points

  // Only a higher score replaces the best, so a tie stays with the earlier season.
  claim if best is some(earlier) and earlier.points >= latest.points { result == earlier }

  if best is some(earlier) and earlier.points >= latest.points { earlier } else { latest }
}

test "a later 620 or 600 doesn't replace a best of 620, but 630 does" {
  best = better(none, Score { points: 620, season: 42 })
  expect best == Score { points: 620, season: 42 }
  expect better(best, Score { points: each(620, 600), season: 7 }) == best
  expect better(best, Score { points: 630, season: 7 }).season == 7
}
