import ./audit { expect_lawful }
import ./samples { is_convex, rectangle }

fn young_sea(seed: Int, count: Int = 14) -> Sea {
  var rng = random.new(seed)
  Sea(Weather {}, shapes.scatter(edit rng, count, area_for(50.0)), seed)
}

// Every tick is audited.
fn Sea.run(edit self, is_raised: Bool, seconds: Int) -> List<Event> {
  var events = List<Event>()
  for _ in 0..seconds * ticks_per_second {
    before = self
    news = @tick(is_raised)
    expect_lawful(before, self, news)
    events.append(news)
  }

  events
}

fn Sea.area(self) -> F64 { @plates.sum(plate => plate.outline.area) }

test "a swell knocks shards into pancakes, and joins none" {
  var sea = young_sea(1)
  before = sea.area()
  expect not sea.plates.any(plate => plate.is_pancake())
  expect not sea.run(true, 25).any(event => event is :join(_))
  expect 2 * sea.plates.count(plate => plate.is_pancake()) > sea.plates.size
  expect sea.area() < before
}

test "a calm grows and joins plates, and does nothing else" {
  var sea = young_sea(1)
  before = sea.area()
  events = sea.run(false, 12)
  expect events.size >= 4 and events.all(event => event is :join(_))
  expect sea.area() > 1.3 * before and not sea.plates.any(plate => plate.is_pancake())
}

test "a swell breaks the bonds that haven't set" {
  var sea = young_sea(1)
  _ = sea.run(false, 4)
  expect sea.bonds.size > 0
  _ = sea.run(true, 1)
  expect sea.bonds.size == 0
}

test "ice stops growing at the weather's limit, and doesn't shrink above it" {
  var sea = Sea(Weather { most_kilos: 100.0 }, [rectangle(-50.0, -50.0, 100.0, 100.0)], 1)
  _ = sea.run(false, 10)
  expect sea.area() == 10_000.0
}

test "a plate on its own keeps every corner in the highest swell" {
  var sea = Sea(Weather { cold: 0.0 }, [rectangle(-30.0, -30.0, 60.0, 60.0)], 1)
  expect not sea.run(true, 20).any(event => event is :knock(_))
  expect sea.plates[0].outline.corners.size == 4
}

test "a full swell breaks a sheet until its pieces are narrow enough" {
  var sea = Sea(Weather {}, [rectangle(-150.0, -100.0, 300.0, 200.0)], 1)
  _ = sea.run(true, 20)
  expect sea.plates.size >= 8 and sea.plates.all(plate => plate.outline.span <= 125.0)
}

type Seconds = Int where 0 <= it <= 4

test "whatever the rhythm, corners go only in collisions, and joins are at a touch" (
  seed: Int,
  spells: [Seconds; 4],
) {
  set_time_limit(120s)

  var sea = young_sea(seed, count: 6)
  for at, seconds in spells {
    _ = sea.run(at % 2 == 1, seconds)
    expect sea.plates.all(
      plate => is_convex(plate.outline) and plate.outline.center.length() < 600.0
    )
    expect Set.of(sea.plates.map(plate => plate.id)).size == sea.plates.size
  }
}
