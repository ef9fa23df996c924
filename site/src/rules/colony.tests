import random

const second = 30

fn pancake(id: Int, kilos: Int) -> Floe { Floe { id, raft: Raft { kilos, is_pancake: true } } }

fn rough(id: Int, kilos: Int) -> Floe { Floe { id, raft: Raft { kilos, is_pancake: false } } }

// Each one's id is its size.
fn pancakes(sizes: [Int]) -> List<Floe> { sizes.map(kilos => pancake(kilos, kilos)) }

fn resting_on(floe: Floe, seal: Seal) -> Colony {
  var colony = Colony()
  colony.settle([floe], [seal], party: 1, now: 0)
  colony
}

fn Colony.plates(self) -> List<Int?> { @guests.map(guest => guest.plate()) }

test "a party leaves a taken plate alone, and a place is snug or not from when it's chosen" {
  var colony = resting_on(pancake(95, 95), :ringed)
  colony.settle(pancakes([95, 136, 135]), [:ribbon, :ribbon], party: 2, now: 10 * second)
  expect colony.plates() == [95, 135, 136]

  // One has grown, and the other has been chipped to what would have been snug.
  colony.settle([pancake(95, 95), pancake(136, 100), pancake(135, 200)], [], 3, 20 * second)
  expect colony.see_off(45 * second) == [95] and colony.score(is_over: false) == 60
  expect colony.see_off(55 * second) == [135, 136]
  expect colony.guests.map(guest => guest.points(is_over: false)) == [60, 180, 90]
}

test "a seal that slips chooses after heavier arrivals, and keeps its leaving time" {
  var colony = resting_on(pancake(30, 30), :pup)
  colony.settle([pancake(30, 29)] + pancakes([40, 65, 70]), [:ringed, :ringed], 2, 25 * second)
  expect colony.plates() == [40, 65, 70]
  expect colony.see_off(45 * second - 1).is_empty() and colony.score(is_over: false) == 0
  expect colony.see_off(45 * second) == [40] and colony.score(is_over: false) == 60
}

test "a seal that slips and finds no place is lost, and never scores" {
  var colony = resting_on(pancake(30, 30), :pup)
  colony.settle([pancake(30, 29)] + pancakes([65, 70]), [:ringed, :ringed], 2, 25 * second)
  expect colony.guests[0].fate == :lost(:too_small)
  expect colony.see_off(45 * second).is_empty() and colony.score(is_over: false) == 0
  expect colony.score(is_over: true) == 240
}

test "among equals, the earlier party chooses first" {
  var colony = resting_on(pancake(200, 200), :harp)
  halves = [rough(1, 100), rough(2, 100)]
  colony.settle(halves + pancakes([150, 35]), [:harp, :pup], party: 2, now: second)
  expect colony.plates() == [150, none, 35] and colony.guests[1].fate == :lost(:too_small)
}

test "a lighter seal can take the plate that another has just slipped off" {
  var colony = resting_on(pancake(60, 60), :ringed)
  colony.settle([pancake(60, 59)], [:pup], party: 2, now: second)
  expect colony.plates() == [none, 60]
}

test "a lost seal is told of a rough plate that was large enough, but not of a taken one" {
  var colony = resting_on(pancake(400, 400), :pup)
  colony.settle([pancake(400, 400), rough(1, 240)], [:bearded, :hooded], party: 2, now: second)
  expect colony.guests[1..].map(guest => guest.fate) == [:lost(:too_small), :lost(:not_pancakes)]
}

// A colony's rules, with a list for each fate and a running score.
data Rester { seal: Seal, party: Int, leaves_at: Int, plate: Int = -1, points: Int = 0 }
data Model { resting: List<Rester> = [], lost: List<(Seal, Int, Loss)> = [], score: Int = 0 }

fn Model.tick(edit self, floes: [Floe], arrivals: [Seal], party: Int, now: Int) {
  @score += @resting.filter(it => it.leaves_at == now).sum(it => it.points)
  var line = List<Rester>(), free = floes.sorted_by(floe => floe.raft.kilos)
  staying = @resting.filter(it => it.leaves_at != now)
  @resting = []
  for it in staying {
    if free.find_where(floe => floe.id == it.plate and bears(floe, it.seal)) is some(at) {
      _ = free.remove(at)
      @resting.push(it)
    } else {
      line.push(it)
    }
  }

  line.append(arrivals.map(seal => Rester { seal, party, leaves_at: now + 45 * second }))
  for it in line.sorted_by(it => (-it.seal.kilos, it.party)) {
    at = free.find_where(floe => bears(floe, it.seal)) else {
      is_all_small = free.all(floe => floe.raft.kilos < it.seal.kilos)
      @lost.push((it.seal, it.party, if is_all_small { :too_small } else { :not_pancakes }))
      continue
    }

    floe = free.remove(at)
    is_snug = F64(floe.raft.kilos) <= 1.5 * F64(it.seal.kilos)
    @resting.push(Rester { ..it, plate: floe.id, points: it.seal.kilos * (1 + Int(is_snug)) })
  }
}

fn bears(floe: Floe, seal: Seal) -> Bool { floe.raft.is_pancake and floe.raft.kilos >= seal.kilos }

// Sizes on both sides of the lighter seals' weights, and of what's snug for them.
const close_sizes = [29, 30, 45, 46, 59, 60, 90, 91, 135, 136, 140, 400]

test "a colony agrees with a plain model, as plates come, change and go" (seed: Int) {
  var rng = random.new(seed), colony = Colony(), model = Model {}, floes = List<Floe>()
  for party in 1..=20 {
    now = 15 * second * party
    gone = colony.see_off(now)
    floes.retain(floe => not gone.has(floe.id) and rng.chance(0.9))
    for extra in 0..rng.below(6) { floes.push(pancake(10 * party + extra, 60)) }

    for edit floe in floes {
      if rng.chance(0.6) { continue }
      floe.raft = Raft {
        kilos: close_sizes[rng.below(close_sizes.size)],
        is_pancake: rng.chance(0.8),
      }
    }

    arrivals = List.filled_by(rng.below(5), _ => Seal.all[rng.below(4)])
    colony.settle(floes, arrivals, party, now)
    model.tick(floes, arrivals, party, now)
    expect_alike(colony, model)
  }
}

fn expect_alike(colony: Colony, model: Model) {
  resting = colony.guests.filter_map(it => (try it.plate(), it.seal.kilos, it.leaves_at))
  expect resting.sorted()
    == model.resting.map(it => (it.plate, it.seal.kilos, it.leaves_at)).sorted()
  expect colony.lost_count() == model.lost.size
  for entry in model.lost {
    (seal, party, loss) = entry
    expect colony.guests.count(
      it => it.seal == seal and it.party == party and it.fate == :lost(loss)
    ) == model.lost.count(other => other == entry)
  }

  expect colony.score(is_over: false) == model.score
  expect colony.score(is_over: true) == model.score + model.resting.sum(it => it.points)
}
