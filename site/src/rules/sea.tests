import ./audit { expect_lawful }
import ./samples { is_convex, rectangle, water_between }

fn young_sea(seed: Int, count: Int = 14) -> Sea {
  var rng = random.new(seed)
  Sea(Weather {}, shapes.scatter(edit rng, count, area_for(50.0)), seed)
}

// A sea of just these plates, for the tests of seasons.
pub fn sea_of(weather: Weather, take plates: List<Plate>, swell: Swell = Swell {}) -> Sea {
  next_id = 1 + (plates.map(plate => plate.id).max() else 0)
  Sea { weather, plates, swell, next_id, rng: random.new(1) }
}

// Every tick is audited.
fn Sea.run(edit self, is_raised: Bool, seconds: Int, taken: [Int] = []) -> List<Event> {
  var events = List<Event>()
  for _ in 0..seconds * ticks_per_second {
    before = self
    news = @tick(is_raised, taken)
    expect_lawful(before, self, news, taken)
    events.append(news)
  }

  events
}

fn Sea.area(self) -> F64 { @plates.sum(plate => plate.outline.area) }

test "a swell knocks shards into pancakes, and joins none" {
  var sea = young_sea(1)
  before = sea.area()
  expect not sea.plates.any(plate => plate.is_pancake())
  expect not sea.run(true, 25).any(event => event is :join(_))
  expect 2 * sea.plates.count(plate => plate.is_pancake()) > sea.plates.size
  expect sea.area() < before
}

test "a calm grows and joins plates, and does nothing else" {
  var sea = young_sea(1)
  before = sea.area()
  events = sea.run(false, 12)
  expect events.size >= 4 and events.all(event => event is :join(_))
  expect sea.area() > 1.3 * before and not sea.plates.any(plate => plate.is_pancake())
}

test "a swell breaks the bonds that haven't set" {
  var sea = young_sea(1)
  _ = sea.run(false, 4)
  expect sea.bonds.size > 0
  _ = sea.run(true, 1)
  expect sea.bonds.size == 0
}

test "taken plates grow and join nothing, while the free ones round them join" {
  var sea = young_sea(1)
  _ = sea.run(false, 2)
  (first, second) = sea.bonds.keys()[0]
  was = sea.plates.filter(plate => [first, second].has(plate.id))
  expect sea.run(false, 15, taken: [first, second]).size >= 4
  for plate in was {
    expect sea.plates.any(now => now.id == plate.id and now.kilos() > plate.kilos())
  }
}

test "a taken plate still takes knocks and snaps" {
  outlines = [rectangle(-150.0, -100.0, 300.0, 200.0), rectangle(149.0, -20.0, 40.0, 40.0)]
  var sea = Sea(Weather {}, outlines, 1)
  _ = sea.run(true, 10, taken: [0, 1])
  expect not sea.plates.any(plate => plate.id == 0)
  expect sea.plates.any(plate => plate.id == 1 and plate.rim > 0.0)
}

test "a plate that's sent off no longer counts toward the limit" {
  outlines = [rectangle(-150.0, -50.0, 100.0, 100.0), rectangle(50.0, -25.0, 50.0, 50.0)]
  var sea = Sea(Weather { most_kilos: 250.0 }, outlines, 1)
  _ = sea.run(false, 1)
  expect sea.area() == 12_500.0
  sea.send_off([0])
  _ = sea.run(false, 1)
  expect sea.plates[0].id == 1 and sea.plates[0].kilos() > 50
}

test "ice stops growing at the weather's limit, and doesn't shrink above it" {
  var sea = Sea(Weather { most_kilos: 100.0 }, [rectangle(-50.0, -50.0, 100.0, 100.0)], 1)
  _ = sea.run(false, 10)
  expect sea.area() == 10_000.0
}

test "growth brings the ice up to its limit, and one last seed at most takes it past" {
  // It starts 5 kg short, and makes up about a quarter of what's lacking in each second.
  weather = Weather { cold: 2.2, most_kilos: 205.0 }
  var sea = Sea(weather, [rectangle(-50.0, -50.0, 100.0, 100.0)], each(0..8))
  expect sea.run(false, 8).is_empty()
  expect area_for(204.0) < sea.area() <= area_for(209.0)
}

test "plates still join above the limit, and gain the water between them" {
  // They overlap at one corner, so their hull takes in two triangles of 49 by 49.
  squares = [rectangle(-49.5, -49.5, 50.0, 50.0), rectangle(-0.5, -0.5, 50.0, 50.0)]
  var sea = Sea(Weather { cold: 1e4, most_kilos: 10.0 }, squares, 1)
  expect sea.run(false, 1).size == 1
  expect sea.area().is_near(2.0 * 2500.0 - 1.0 + 49.0 * 49.0, 1e-6)
}

// A long plate and one across its end have just joined, over a pancake in the angle between them.
fn sea_with_a_covered_pancake() -> Sea {
  var rng = random.new(1)
  pancake = shapes.polygon(edit rng, point(-5.0, -5.0), area_for(35.0), 20, stretch: 1.0)
  arms = [rectangle(-60.0, -60.0, 160.0, 25.0), rectangle(-59.0, -35.5, 25.0, 135.0)]
  var sea = Sea(Weather { cold: 1e4, most_kilos: 10.0 }, arms + [pancake], 1, rim: 1.0)
  _ = sea.tick(false)
  Sea { ..sea, weather: Weather { most_kilos: 10.0 } }
}

test "a plate that a join covers stays whole, and is out in two seconds, whatever the sea does" {
  var sea = sea_with_a_covered_pancake()
  [both, pancake] = copy sea.plates else panic("there are {sea.plates.size} plates")
  expect pancake.outline.corners.all(corner => water_between(both.outline, corner) == 0.0)
  expect pancake.is_pancake() and pancake.outline.area.is_near(area_for(35.0), 1e-6)
  expect not both.is_pancake()

  match each("calm", "swell", "arrived") {
    "calm" => _ = sea.run(false, 2)
    "swell" => _ = sea.run(true, 2)
    else => for _ in 0..2 * ticks_per_second { sea.rest() }
  }

  expect sea.plates.size == 2 and sea.plates[1].id == pancake.id

  // Plates at rest overlap a little.
  freed = sea.plates[1].outline
  expect water_between(sea.plates[0].outline, freed.center) > freed.mean_radius() - 2.0
}

test "plates that lie across each other are pushed apart" {
  bars = [rectangle(-50.0, -10.0, 100.0, 20.0), rectangle(10.0, -50.0, 20.0, 100.0)]
  var sea = Sea(Weather { cold: 0.0 }, bars, 1)
  _ = sea.run(false, 2)
  expect water_between(sea.plates[0].outline, sea.plates[1].outline.center) > 8.0
}

test "a plate on its own keeps every corner in the highest swell" {
  var sea = Sea(Weather { cold: 0.0 }, [rectangle(-30.0, -30.0, 60.0, 60.0)], 1)
  expect not sea.run(true, 20).any(event => event is :knock(_))
  expect sea.plates[0].outline.corners.size == 4
}

test "a full swell breaks a sheet until its pieces are narrow enough" {
  var sea = Sea(Weather {}, [rectangle(-150.0, -100.0, 300.0, 200.0)], 1)
  _ = sea.run(true, 20)
  expect sea.plates.size >= 8 and sea.plates.all(plate => plate.outline.span <= 125.0)
}

test "a crack heals while the sea rests" {
  var sea = Sea(Weather {}, [rectangle(-150.0, -100.0, 300.0, 200.0)], 1)
  _ = sea.run(true, 2)
  expect sea.plates[0].strain > 0.5
  for _ in 0..ticks_per_second { sea.rest() }

  expect sea.plates[0].strain == 0.0
}

type Seconds = Int where 0 <= it <= 4

test "whatever the rhythm, corners go only in collisions, and joins are at a touch" (
  seed: Int,
  spells: [Seconds; 4],
) {
  set_time_limit(120s)

  var sea = young_sea(seed, count: 6)
  for at, seconds in spells {
    _ = sea.run(at % 2 == 1, seconds)
    expect sea.plates.all(
      plate => is_convex(plate.outline) and plate.outline.center.length() < 600.0
    )
    expect Set.of(sea.plates.map(plate => plate.id)).size == sea.plates.size
  }
}
