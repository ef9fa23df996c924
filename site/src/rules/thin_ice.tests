// Warnings of thin ice, on seas that are laid out by hand.
import math { pi, tau }
import ./almanac { SeasonNumber }
import ./outline { Outline }
import ./plate { area_for }
import ./point { Point, origin, point, toward }
import ./sea { Weather, ticks_per_second }
import ./season { played, season_on, with_party, with_plates }
import ./swell { Swell }

// An oval whose tips point left and right. Its id is its size to start with.
pub fn oval(kilos: Int, roundness: F64, center: Point, rim: F64 = 1.0) -> Plate {
  sides = 24.0
  squash = roundness * tau / (sides * (tau / sides).sin())
  radius = (area_for(F64(kilos) + 0.001) / (pi * roundness)).sqrt()
  corners = List.filled_by(
    24,
    at => center + toward(tau * F64(at) / sides).times(point(1.0, squash)) * radius,
  )
  Plate(kilos, Outline.of(corners) else panic("the oval is empty"), rim)
}

// Each has a size and a roundness. They're far enough out not to meet for a while.
pub fn ovals(shapes: [(Int, F64)]) -> List<Plate> {
  List.filled_by(shapes.size, at => oval(shapes[at].0, shapes[at].1, toward(F64(at)) * 900.0))
}

// Each warning's seal, and the kilos of its spare.
fn spares(season: Season) -> List<(Int, Int?)> {
  warnings(season).map(warning => (warning.guest, warning.spare?.raft.kilos))
}

test "a seal is on thin ice just while its plate bears less than 1.1 times its weight" {
  (seal, enough) = each(
    (Seal.pup, 33),
    (Seal.ringed, 66),
    (Seal.ribbon, 99),
    (Seal.harp, 154),
    (Seal.hooded, 264),
    (Seal.bearded, 396),
  )
  expect spares(season_on(ovals([(enough, 0.92)]), [[seal]])) == []
  expect spares(season_on(ovals([(enough - 1, 0.92)]), [[seal]])) == [(0, none)]
}

test "a harp seal is on thin ice at 87.9% round, until knocks have made its plate 88% round" {
  rams = [-1.0, 1.0].map(side => {
    var ram = oval(25 + side.to_int_clamped(-1, 1), 0.95, point(100.0 * side, 0.0), rim: 0.0)
    ram.velocity = point(-200.0 * side, 0.0)
    ram
  })

  var season = season_on([oval(200, 0.879, origin)] + rams, [[:harp]], swell: Swell { height: 1.0 })
  for _ in 0..20 * ticks_per_second {
    if season.sea.plates[0].outline.roundness() >= 0.88 { break }
    expect spares(season) == [(0, none)]
    _ = season.tick(true)
  }

  expect season.colony.guests[0].plate() == 200 and season.sea.plates[0].kilos() >= 190
  expect spares(season) == []
}

// A ringed seal on 62 kg, three free pancakes, and a plate with half a rim.
pub fn ringed_seal_with_a_spare() -> Season {
  free =
    ovals([(80, 0.91), (55, 0.91), (72, 0.91)]) + [oval(65, 0.91, point(0.0, -900.0), rim: 0.5)]
  season_on([oval(62, 0.915, origin)] + free, [[:ringed]])
}

test "a spare is the smallest free pancake that bears the seal, which takes it when it slips" {
  var season = ringed_seal_with_a_spare()
  expect spares(season) == [(0, 72)]

  leaves_at = season.colony.guests[0].leaves_at
  chipped = Plate(62, oval(59, 0.91, origin).outline, rim: 1.0)
  season = with_plates(season, [chipped] + season.sea.plates[1..])
  _ = season.tick(false)
  expect season.colony.guests[0].plate() == 72 and season.colony.guests[0].leaves_at == leaves_at
  expect spares(season) == []
}

test "a seal has a spare from the tick in which a calm has grown one, and a safe pup never has" {
  plates = ovals([(100, 0.86), (90, 0.93), (58, 0.91)])
  var season = season_on(plates, [[:ringed], [:pup]], weather: Weather {})
  while season.sea.plates[2].kilos() < 60 {
    expect spares(season) == [(0, none)]
    _ = season.tick(false)
  }

  expect spares(season) == [(0, 60)]
}

test "a pup floats away on its thin plate and scores, and its spare stays free" {
  var season = season_on(ovals([(32, 0.92), (40, 0.92)]), [[:pup]])
  for _ in 0..45 * ticks_per_second {
    expect spares(season) == [(0, 40)]
    _ = season.tick(false)

    // The party that sets out during its rest is two hooded seals too.
    season = with_party(season, [:hooded, :hooded])
  }

  expect season.score() == 60 and season.phase() == :playing and spares(season) == []
  expect season.sea.plates.map(plate => plate.id) == [40] and season.colony.taken().is_empty()
}

test "there's no warning once the season is over" {
  plates = ovals([(100, 0.86), (70, 0.92)])
  var season = season_on(plates, [[:ringed]], next: [:hooded, :hooded, :hooded])
  for _ in 0..40 * ticks_per_second - 1 { _ = season.tick(false) }

  expect spares(season) == [(0, 70)]
  _ = season.tick(false)
  expect season.phase() == :over and season.colony.guests[0].plate() == 100
  expect spares(season) == []
}

test "two seals never have the same spare: the heavier gets it, or the earlier among equals" {
  unequal = season_on(ovals([(31, 0.92), (62, 0.92), (72, 0.92)]), [[:pup], [:ringed]])
  expect spares(unequal) == [(1, 72), (0, none)]
  equal = season_on(ovals([(32, 0.92), (31, 0.92), (50, 0.92), (40, 0.92)]), [[:pup], [:pup]])
  expect spares(equal) == [(0, 40), (1, 50)]
}

test "a plate with a gold ring isn't a spare, but a seal that slips can still take it" {
  plates = ovals([(62, 0.92), (72, 0.92), (80, 0.92)])
  expect spares(season_on(plates, [[:ringed]], next: [:ringed, :hooded])) == [(0, 80)]

  var season = season_on(plates, [[:ringed]], next: [:ringed, :ringed])
  expect spares(season) == [(0, none)] and season.has_room_for_all()
  season = with_plates(season, plates[1..])
  _ = season.tick(false)
  expect season.colony.guests[0].plate() == 72 and not season.has_room_for_all()
}

type Size = Int where 25 <= it <= 160

test "if every seal that has a spare slipped at once, all would find places, and so would the party" (
  resting: [Seal; 3],
  next: [Seal; 2],
  sizes: [Size; 6],
) {
  own = resting.map(seal => (seal.kilos, 0.92))
  laid_out = ovals(own + sizes.map(kilos => (kilos, 0.92)))
  plates = List.filled_by(9, at => Plate(at, laid_out[at].outline, rim: 1.0))
  var season = season_on(plates, resting.map(seal => [seal]), next)
  expect season.colony.taken() == [0, 1, 2]
  placed = season.prospects().count(fate => fate is :resting(_))
  slipping = warnings(season).filter(it => it.spare is not none).map(it => it.guest)

  season = with_plates(season, plates.filter(plate => not slipping.has(plate.id)))
  _ = season.tick(false)
  expect season.colony.lost_count() == 0
  expect season.prospects().count(fate => fate is :resting(_)) == placed
}

// A real season, in which two parties are called in after 12 seconds of calm and 18 of swell. The
// swell is held for these seconds more.
pub fn crowded(number: SeasonNumber, seconds: Int) -> Season {
  var season = played(number, calm: 12, swell: 18)
  season.call_in()
  season.call_in()
  for _ in 0..seconds * ticks_per_second { _ = season.tick(true) }

  season
}
