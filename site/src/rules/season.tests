// A season's rules, mostly on seas that are laid out by hand. Other tests lay theirs out with
// `season_on` too.
import random
import ./plate { Plate, area_for }
import ./point { Point, point, toward }
import ./sea { Weather, sea_of }
import ./seals { Seal }
import ./shapes
import ./swell { Swell }

const second = ticks_per_second

// Nothing grows, joins or snaps.
const no_frost = Weather { cold: 0.0, full_span: 1e4 }

// Nothing grows or joins, and a full swell snaps a pancake of 200 kg, but not one of 150.
pub const steep_waves = Weather { cold: 0.0, full_span: 105.0 }

// Its id is its size to start with.
fn disc(kilos: Int, center: Point, rim: F64 = 1.0) -> Plate {
  var rng = random.new(1)
  Plate(kilos, shapes.polygon(edit rng, center, area_for(F64(kilos) + 0.001), 20, 1.0), rim)
}

// They're far enough out not to meet for a while.
pub fn pancakes(sizes: [Int]) -> List<Plate> {
  List.filled_by(sizes.size, at => disc(sizes[at], toward(F64(at)) * 900.0))
}

// A season in play. Each of `parties` has been called in, and rests on the first plates in the list
// that have room for it. `next` is on its way, and by default is too heavy for most plates.
pub fn season_on(
  plates: [Plate],
  parties: [List<Seal>],
  next: List<Seal> = [:hooded, :hooded],
  weather: Weather = no_frost,
  swell: Swell = Swell {},
) -> Season {
  sea = sea_of(weather, [], swell)
  var season = Season { number: 1, sea, colony: Colony(), party: Party([]), has_begun: true }
  for seals in parties {
    season.party = Party(seals)
    while not season.has_room_for_all() {
      season = with_plates(season, plates[..season.sea.plates.size + 1])
    }

    season.call_in()
  }

  expect season.party_number == parties.size + 1
  with_party(with_plates(season, plates), next)
}

pub fn with_plates(season: Season, plates: [Plate]) -> Season {
  Season { ..season, sea: sea_of(season.sea.weather, plates, season.sea.swell) }
}

pub fn with_party(season: Season, seals: [Seal]) -> Season {
  Season { ..season, party: Party(seals) }
}

fn Season.run(edit self, ticks: Int, is_raised: Bool = false) {
  for _ in 0..ticks { _ = @tick(is_raised) }
}

fn Season.plates(self) -> List<Int?> { @colony.guests.map(guest => guest.plate()) }

fn Season.kilos_of(self, id: Int) -> Int? { @sea.plates.first_where(it => it.id == id)?.kilos() }

// Holds the swell, and has the party arrive in the very tick in which the first seal slips.
fn Season.arrive_at_the_slip(edit self) {
  var ahead = copy self, ticks = 0
  while ahead.plates()[0] == @plates()[0] {
    ahead.run(1, is_raised: true)
    ticks += 1
  }

  @ticks_left = ticks
  @run(ticks, is_raised: true)
}

test "a party arrives after 40 seconds, and the next one's clock starts at once" {
  var season = season_on(pancakes([40, 41]), [], next: [:pup, :pup])
  season.run(40 * second - 1)
  expect season.colony.guests.is_empty() and season.seconds_left() == 1
  season.run(1)
  expect season.plates() == [40, 41] and season.seconds_left() == 40
  expect season.party_number == 2 and season.party == almanac.party(1, 2)
}

test "two ribbon seals take the free pancakes, and only the one on 135 kg scores double" {
  var season = season_on(pancakes([95, 135, 136]), [[:ringed]], next: [:ribbon, :ribbon])
  season.run(second)
  season.call_in()
  expect season.plates() == [95, 135, 136] and season.seconds_left() == 40

  // The next party is made to wait, so that it can't end the season.
  season.ticks_left = 100 * second
  season.run(45 * second - 1)
  expect season.score() == 60
  season.run(1)
  expect season.score() == 60 + 180 + 90 and season.sea.plates.is_empty()
}

test "a party that would need a taken plate can't be called in" {
  var season = season_on(pancakes([95, 135]), [[:ringed]], next: [:ribbon, :ribbon])
  expect season.prospects().map(fate => fate is :resting(_)) == [true, false]
  season.call_in()
  expect season.party_number == 2 and season.plates() == [95]
}

test "a pup that's chipped off its plate chooses after the ringed seals that arrive in that tick" {
  (spare, score) = each(([40, 65, 70], 60), ([65, 70, 20], 0))
  var ram = disc(25, point(-120.0, 0.0), rim: 0.0)
  ram.velocity = point(300.0, 0.0)
  plates = [disc(30, point(0.0, 0.0)), ram] + pancakes(spare)
  var season = season_on(plates, [[:pup]], next: [:ringed, :ringed], swell: Swell { height: 1.0 })

  season.now = 25 * second
  season.arrive_at_the_slip()
  expect season.kilos_of(30) == 29
  expect season.plates() == [if score > 0 { 40 } else { none }, 65, 70]
  season.run(45 * second - season.now - 1)
  expect season.score() == 0
  season.run(1)
  expect season.score() == score and season.kilos_of(40) is none
}

test "a harp seal whose plate snaps chooses before the one that arrives in that tick" {
  // The waves are too steep for the 200 kg plate, and for no other.
  plates = pancakes([200, 150, 35])
  var season = season_on(plates, [[:harp]], next: [:harp, :pup], weather: steep_waves)
  season.arrive_at_the_slip()
  expect season.kilos_of(200) is none and season.plates() == [150, none, 35]
  expect season.colony.guests[1].fate == :lost(:too_small) and season.phase() == :playing
}

test "taken plates grow and join nothing, even one that had begun to freeze on" {
  plates = [disc(35, point(-23.0, 0.0)), disc(36, point(23.0, 0.0)), disc(50, point(0.0, 44.0))]
  var season = season_on(plates, [], next: [:pup, :pup], weather: Weather {})
  season.run(second)
  expect season.sea.bonds.size == 3
  season.call_in()
  season.run(30 * second)
  expect season.plates() == [35, 36]
  expect (season.kilos_of(35) else 0) > 70 and (season.kilos_of(36) else 0) > 70
}

test "a plate that floats away lets the ice grow again, and isn't offered to the next seal" {
  weather = Weather { most_kilos: 340.0, full_span: 1e4 }
  var season = season_on(pancakes([300, 45]), [[:hooded]], next: [:hooded], weather)
  season.ticks_left = 45 * second
  season.run(45 * second - 1)
  expect season.sea.plates.map(plate => plate.kilos()) == [300, 45]
  area = season.sea.plates[1].outline.area

  // It leaves before the ice changes, and before the party chooses.
  season.run(1)
  expect season.sea.plates[0].id == 45 and season.sea.plates[0].outline.area > area
  expect season.score() == 480 and season.colony.guests[1].fate == :lost(:too_small)
}

test "the third loss ends the season, once the rest of that party has chosen" {
  // Two bearded seals are lost, and then a harp seal and two snug ribbon seals float away.
  var season =
    season_on(pancakes([220, 91, 92, 40]), [[:harp, :ribbon, :ribbon]], next: [:bearded, :bearded])
  season.run(45 * second)
  season.party = Party([:pup])
  season.call_in()
  expect season.score() == 500 and season.colony.lost_count() == 2 and season.phase() == :playing

  free = [disc(100, point(500.0, 0.0)), disc(400, point(-500.0, 0.0), rim: 0.5)]
  season = with_plates(season, season.sea.plates + free)
  season.party = Party([:bearded, :ringed])
  season.run(40 * second)
  expect season.colony.guests[6].fate == :lost(:not_pancakes) and season.plates()[7] == 100
  expect season.phase() == :over and season.score() == 620 and season.party_number == 4

  // Nothing changes after that.
  was = season
  season.run(60 * second, is_raised: true)
  season.call_in()
  expect season.colony == was.colony and season.score() == 620 and season.party_number == 4
  expect season.sea.plates.map(it => it.outline.area) == was.sea.plates.map(it => it.outline.area)
}

test "a slip can end the season, and the party that was on its way never arrives" {
  plates = pancakes([200, 201, 202])
  var season = season_on(plates, [[:harp, :harp, :harp]], next: [:pup, :pup], weather: steep_waves)
  season.run(60 * second, is_raised: true)
  expect season.phase() == :over and season.score() == 0
  expect season.party_number == 2 and season.colony.guests.size == 3
}

// These seconds of calm, and then of swell.
pub fn played(number: SeasonNumber, calm: Int, swell: Int, at_briefing: Int = 0) -> Season {
  var season = Season(number)
  season.run(at_briefing * second, is_raised: true)
  season.begin()
  season.run(calm * second)
  season.run(swell * second, is_raised: true)
  season
}

test "a minute at the briefing changes nothing, and other presses bring the same parties" {
  (prompt, late, other) =
    (played(42, 12, 78), played(42, 12, 78, at_briefing: 60), played(42, 5, 85))
  expect prompt.score() > 0 and late.score() == prompt.score()
  expect late.sea.plates == prompt.sea.plates and late.colony == prompt.colony
  expect other.sea.plates != prompt.sea.plates
  expect other.colony.guests.map(it => (it.party, it.seal))
    == prompt.colony.guests.map(it => (it.party, it.seal))
}
