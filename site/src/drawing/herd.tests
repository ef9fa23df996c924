import ../rules/point { distance, point }
import ../rules/season { pancakes, season_on, steep_waves, with_plates }
import ./ice

// Runs the season for this long, and draws a frame at every tick.
fn Herd.watch(edit self, edit season: Season, seconds: Int, is_raised: Bool = false) {
  for _ in 0..30 * seconds {
    _ = season.tick(is_raised)
    poses = season.sea.plates.map(plate => ice.pose_of(plate, season.sea.swell, 0.0))
    @follow(season, poses, point(250.0, 200.0), 0.0)
  }
}

fn is_lying_on(swimmer: Swimmer, plate: Plate) -> Bool {
  swimmer.is_on_ice() and distance(swimmer.spot, plate.outline.center) < 3.1
}

test "a seal lies on its plate while the next party swims, and then floats out of sight on it" {
  var season = season_on(pancakes([40, 95]), [[:ringed]], next: [:pup]), herd = Herd()
  herd.watch(edit season, 2)
  expect herd.swimmers().map(it => (it.seal, it.is_on_ice())) == [(:ringed, true), (:pup, false)]
  expect is_lying_on(herd.swimmers()[0], season.sea.plates[1]) and herd.drifters.is_empty()

  herd.watch(edit season, 46)
  (seal, drifter) = (herd.swimmers()[0], herd.drifters[0])
  expect seal.is_on_ice() and seal.spot == drifter.pose.center and drifter.plate.id == 95
  expect seal.spot.length() > drifter.plate.outline.center.length() + 200.0

  herd.watch(edit season, 7)
  expect herd.drifters.is_empty() and herd.swimmers()[0].seal == :pup
}

test "a seal that slips moves to its new plate, and one that's lost swims away" {
  var season = season_on(pancakes([200, 201]), [[:harp, :harp]], next: [], weather: steep_waves)
  var herd = Herd()
  herd.watch(edit season, 2)
  season = with_plates(season, season.sea.plates + pancakes([20, 21, 22, 150])[3..])
  for _ in 0..8 {
    herd.watch(edit season, 1, is_raised: true)
    expect herd.swimmers().count(it => it.is_on_ice()) == season.colony.taken().size
  }

  [first, second] = herd.swimmers() else panic("there aren't two seals")
  (moved, lost) = if first.is_on_ice() { (first, second) } else { (second, first) }
  expect is_lying_on(moved, season.sea.plates[2]) and not lost.is_on_ice()

  herd.watch(edit season, 9)
  expect herd.swimmers().size == 1
}
