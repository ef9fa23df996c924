// Every seal that has come in a season, and what has become of it.
import ./customs
import ./sea { ticks_per_second }
import ./seals { Seal }
import ./seating { Raft, smallest_free }

pub const seconds_of_rest = 45

// A plate's id, and what it would bear.
pub data Floe { id: Int, raft: Raft }

// The id of a seal's plate, and whether that was snug when the seal chose it.
pub data Berth { plate: Int, is_snug: Bool }

// Either no free plate was large enough, or those that were weren't pancakes.
pub type Loss = too_small | not_pancakes

pub type Fate = resting(Berth) | floated(Berth) | lost(Loss)

// `party` is its party's number, and `leaves_at` is a tick of play.
pub data Guest { seal: Seal, party: Int, leaves_at: Int, fate: Fate }

// The guests are in the order that they came, and none is ever taken off the list.
pub type Colony { pub readonly guests: List<Guest> = [] }
  // No plate is counted for two seals, whichever parties they came in.
  claim every later, guest in @guests {
    every earlier in 0..later {
      guest.plate() is none or @guests[earlier].plate() != guest.plate()
    }
  }

  claim every method { customs.have_only_moved_on(old @guests, @guests) }

pub fn Colony.new() -> Colony { Colony {} }

// The id of the plate that it's resting on.
pub fn Guest.plate(self) -> Int? {
  if @fate is :resting(berth) { berth.plate } else { none }
}

pub fn Colony.taken(self) -> List<Int> { @guests.filter_map(guest => guest.plate()) }

pub fn Colony.lost_count(self) -> Int { @guests.count(guest => guest.fate is :lost(_)) }

// A seal that's still resting only scores once the season is over.
pub fn Colony.score(self, is_over: Bool) -> Int { @guests.sum(guest => guest.points(is_over)) }

fn Guest.points(self, is_over: Bool) -> Int {
  match @fate {
    :resting(_) if not is_over => 0
    :resting(berth) | :floated(berth) => if berth.is_snug { 2 * @seal.kilos } else { @seal.kilos }
    :lost(_) => 0
  }
}

// The seals whose time is up float away. Returns the ids of their plates.
pub fn Colony.see_off(edit self, now: Int) -> List<Int> {
  claim customs.have_left(old @guests, @guests, now)
  claim every id: Int { result.has(id) == customs.is_leaving(old @guests, id, now) }

  var plates = List<Int>()
  for edit guest in @guests {
    if guest.fate is :resting(berth) and guest.leaves_at <= now {
      plates.push(berth.plate)
      guest.fate = :floated(berth)
    }
  }

  plates
}

fn Guest.is_slipping(self, floes: [Floe]) -> Bool {
  plate = @plate() else return false
  not floes.any(floe => floe.id == plate and floe.raft.can_bear(@seal))
}

// Those who slip and those who arrive choose together.
pub fn Colony.settle(edit self, floes: [Floe], arrivals: [Seal], party: Int, now: Int) {
  claim customs.have_arrived(old @guests, @guests, arrivals, party, now)
  claim customs.have_chosen(old @guests, @guests, floes)

  line = @line_up(floes, arrivals, party, now)
  spec lined = @guests
  for turn, at in line {
    invariant @guests.size == lined.size and every other, guest in @guests {
      guest == Guest { ..lined[other], fate: guest.fate }
        and (line[..turn].has(other) or guest == lined[other])
    }

    invariant every done in line[..turn] {
      customs.has_chosen_well(old @guests, @guests, done, floes)
    }

    spec before = @guests
    free = free_floes(@guests, floes)
    @guests[at].fate = choice(@guests[at].seal, free)

    // This seal chose among the plates that were free for it, and took none from an earlier one.
    proof {
      prove every floe in floes {
        free.has(floe) == customs.is_free_for(old @guests, @guests, at, floe, floes)
      }

      prove customs.has_chosen_well(old @guests, @guests, at, floes)
      prove every done in line[..turn] {
        every floe in floes {
          customs.is_free_for(old @guests, @guests, done, floe, floes)
            == customs.is_free_for(old @guests, before, done, floe, floes)
        }
      }
    }
  }
}

// Returns the positions of those who have to choose, in turn. Each is as good as lost until then.
fn Colony.line_up(edit self, floes: [Floe], arrivals: [Seal], party: Int, now: Int) -> List<Int> {
  claim customs.have_arrived(old @guests, @guests, arrivals, party, now)
  claim every at in result { 0 <= at < @guests.size }
  claim every at, guest in @guests {
    result.has(at) == customs.must_choose(old @guests, at, floes)
      and if result.has(at) { guest.plate() is none } else { guest == (old @guests)[at] }
  }

  claim every later in 0..result.size {
    every earlier in 0..later { customs.goes_before(@guests, result[earlier], result[later]) }
  }

  var line = List<Int>()
  for at in 0..@guests.size {
    invariant line.strictly_sorted((a, b) => a < b) and every other in line { other < at }

    if not @guests[at].is_slipping(floes) { continue }
    @guests[at].fate = :lost(:too_small)
    line.push(at)
  }

  leaves_at = now + seconds_of_rest * ticks_per_second
  for seal in arrivals {
    invariant line.strictly_sorted((a, b) => a < b) and every at in line { at < @guests.size }

    line.push(@guests.size)
    @guests.push(Guest { seal, party, leaves_at, fate: :lost(:too_small) })
  }

  // The heaviest goes first, and among equals, the one that came first.
  line.sorted_by(at => (-@guests[at].seal.kilos, at))
}

fn free_floes(guests: [Guest], floes: [Floe]) -> List<Floe> {
  floes.filter(floe => not guests.any(guest => guest.plate() == floe.id))
}

fn choice(seal: Seal, free: [Floe]) -> Fate {
  claim customs.is_best_of(seal, free, result)

  if smallest_free(seal, free.map(floe => floe.raft), []) is some(at) {
    return :resting(Berth {
      plate: free[at].id,
      is_snug: 2 * free[at].raft.kilos <= 3 * seal.kilos,
    })
  }

  :lost(if free.any(floe => floe.raft.kilos >= seal.kilos) { :not_pancakes } else { :too_small })
}
