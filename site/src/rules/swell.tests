test "the swell takes three seconds to rise, and is calm about a second after it's let go" {
  var swell = Swell {}
  swell.advance(true, 1.5)
  expect swell.height == 0.5 and swell.safe_span(100.0) == 200.0
  swell.advance(true, 9.0)
  expect swell.height == 1.0 and swell.safe_span(100.0) == 100.0
  swell.advance(false, 1.0)
  expect not swell.is_calm()
  swell.advance(false, 0.1)
  expect swell.is_calm() and not swell.safe_span(100.0).is_finite()
}

test "crests are a wavelength apart, and travel along the heading" {
  var swell = Swell {}
  expect swell.has_crest_at(heading * wavelength)
  expect not swell.has_crest_at(heading * (wavelength / 4.0))
  swell.advance(true, seconds_per_wave / 4.0)
  expect swell.has_crest_at(heading * (wavelength / 4.0))
}
