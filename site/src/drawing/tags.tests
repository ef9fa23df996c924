import ../rules/season { pancakes, season_on }
import ../rules/thin_ice { ovals, warnings }

test "each resting seal shows its own seconds, rounded up" {
  var season = season_on(pancakes([40, 95]), [[:ringed]], next: [:pup])
  for _ in 0..315 { _ = season.tick(false) }

  season.call_in()
  expect tags_of(season, []).map(tag => (tag.at, tag.text)) == [(1, "35 s"), (0, "45 s")]
}

fn shown(season: Season) -> List<(Text, Footing)> {
  tags_of(season, warnings(season)).map(tag => (tag.text, tag.footing))
}

test "a tag says in words and in color whether its seal is on thin ice, and has a spare" {
  plates = ovals([(100, 0.86), (90, 0.93), (98, 0.92), (60, 0.91)])
  expect shown(season_on(plates, [[:ringed], [:pup], [:ribbon]]))
    == [("! 45 s", :thin), ("45 s", :safe), ("!! 45 s", :stranded)]
}
