import ./rules/season { season_on }
import ./rules/thin_ice { ovals, ringed_seal_with_a_spare }

// What the first seal's line adds. Its plate is the first in the sea.
fn first_line(season: Season) -> Text? {
  warning = try thin_ice.warnings(season).first_where(it => it.guest == 0)
  warning_text(season.sea.plates[0], warning.spare)
}

test "a seal on thin ice shows its plate's kilos and roundness, rounded down, and its spare" {
  expect first_line(season_on(ovals([(99, 0.9201)]), [[:ribbon]])) is none
  expect first_line(season_on(ovals([(98, 0.9201)]), [[:ribbon]])) == "98 kg, 92% round, no spare"
  expect first_line(season_on(ovals([(200, 0.879)]), [[:harp]])) == "200 kg, 87% round, no spare"
  expect first_line(season_on(ovals([(190, 0.8801)]), [[:harp]])) is none
  expect first_line(ringed_seal_with_a_spare()) == "62 kg, 91% round, spare: 72 kg"
}
