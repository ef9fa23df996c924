import ./rules/thin_ice { ovals, resting_on, ringed_seal_with_a_spare }

// What the first seal's line adds. Its plate is the first in the sea.
fn first_line(season: Season) -> Text? {
  warning = try thin_ice.warnings(season).first_where(it => it.guest == 0)
  warning_text(season.sea.plates[0], warning.spare)
}

test "a seal on thin ice shows its plate's kilos and roundness, rounded down, and its spare" {
  expect first_line(resting_on([:ribbon], ovals([(99, 0.9201)]))) is none
  expect first_line(resting_on([:ribbon], ovals([(98, 0.9201)]))) == "98 kg, 92% round, no spare"
  expect first_line(resting_on([:harp], ovals([(200, 0.879)]))) == "200 kg, 87% round, no spare"
  expect first_line(resting_on([:harp], ovals([(190, 0.8801)]))) is none
  expect first_line(ringed_seal_with_a_spare()) == "62 kg, 91% round, spare: 72 kg"
}
