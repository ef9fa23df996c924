// One season in play: party after party on one sea, until too many seals are lost.
import ./almanac { SeasonNumber }
import ./colony { Berth, Colony, Fate, Floe, Guest }
import ./customs
import ./laws
import ./phase { Phase }
import ./plate { Plate }
import ./sea { Event, Sea, tick_seconds, ticks_per_second }
import ./seals { Party }

pub const seconds_between_parties = 40
pub const losses_to_end = 3

const journey_ticks = seconds_between_parties * ticks_per_second

pub type Season {
  pub readonly number: SeasonNumber,
  pub readonly sea: Sea,
  pub readonly colony: Colony,

  // The party that's on its way. At the end, it's the one that the season reached.
  pub readonly party_number: Int = 1,
  pub readonly party: Party,
  pub readonly ticks_left: Int = journey_ticks,

  // The ticks of play so far, by which the seals rest.
  pub readonly now: Int = 0,
  has_begun: Bool = false,
  ticks_over: Int = 0,
}
  // A resting seal's plate is in the sea, and can bear it.
  claim every guest in @colony.guests {
    if guest.plate() is some(id) {
      any plate in @sea.plates { plate.id == id and plate.as_raft().can_bear(guest.seal) }
    }
  }

  // A plate that has floated away is never in the sea again, where a later seal could be offered
  // it.
  claim every guest in @colony.guests {
    if guest.fate is :floated(berth) {
      berth.plate < @sea.next_id and every plate in @sea.plates { plate.id != berth.plate }
    }
  }

  // Nobody overstays, and the party that's on its way goes by the two numbers alone.
  claim every guest in @colony.guests { guest.plate() is none or guest.leaves_at > @now }
  claim @party_number >= 1 and @party == almanac.party(@number, @party_number)

  claim every method {
    @number == old @number and customs.have_only_moved_on(old @colony.guests, @colony.guests)
  }

  // Only a tick changes the sea or a seal's rest.
  claim every method except [tick] { identical(@sea, old @sea) and @now == old @now }

  // Once it's over, no seal's fate changes, and nor does the score.
  claim every pub method {
    if old @phase() == :over {
      @phase() == :over
        and @colony == old @colony
        and @score() == old @score()
        and @party_number == old @party_number
    }
  }

pub fn Season.new(number: SeasonNumber) -> Season {
  sea = almanac.starting_sea(number)
  Season { number, sea, colony: Colony(), party: almanac.party(number, 1) }
}

pub fn Season.phase(self) -> Phase {
  claim (result == :over) == (@has_begun and @colony.guests.count(it => it.fate is :lost(_)) >= 3)

  if not @has_begun { return :waiting }
  if @colony.lost_count() < losses_to_end { :playing } else { :over }
}

pub fn Season.begin(edit self) { @has_begun = true }

// Nothing moves at the briefing, or the ice would depend on how long that was open.
pub fn Season.tick(edit self, is_raised: Bool) -> List<Event> {
  claim if old @phase() == :waiting { identical(self, old self) }
  claim if old @phase() == :over { laws.have_only_drifted(old @sea.plates, @sea.plates) }
  claim if old @phase() == :playing {
    @now == old @now + 1
      and customs.is_ice_tick(old self, self)
      and laws.follows_the_hold(old @sea.swell, @sea.swell, is_raised)
  }

  claim if old @phase() == :playing { customs.is_seal_tick(old self, self) }

  // The next party's clock starts in the tick that one arrives.
  claim if @phase() == :playing {
    (@party_number, @ticks_left)
      == if old @ticks_left == 1 {
        (old @party_number + 1, 40 * 30)
      } else {
        (old @party_number, old @ticks_left - 1)
      }
  }

  if @phase() == :waiting { return [] }
  if @phase() == :over {
    @ticks_over += 1
    @sea.rest()
    return []
  }

  @now += 1
  @ticks_left -= 1
  @sea.send_off(@colony.see_off(@now))
  events = @sea.tick(is_raised, @colony.taken())

  arrivals = if @ticks_left == 0 { @party } else { Party([]) }
  @colony.settle(floes_of(@sea), arrivals.seals, @party_number, @now)
  if @ticks_left == 0 and @phase() == :playing { @await_next_party() }
  events
}

pub fn floe_of(plate: Plate) -> Floe { Floe { id: plate.id, raft: plate.as_raft() } }

pub fn floes_of(sea: Sea) -> List<Floe> { sea.plates.map(floe_of) }

fn Season.await_next_party(edit self) {
  @party_number += 1
  @party = almanac.party(@number, @party_number)
  @ticks_left = journey_ticks
}

// The plates that no seal is resting on.
pub fn Season.free_plates(self) -> List<Plate> {
  taken = @colony.taken()
  @sea.plates.filter(plate => not taken.has(plate.id))
}

// The colony as it would be if the party arrived now.
fn Season.with_party(self) -> Colony {
  claim customs.have_arrived(@colony.guests, result.guests, @party.seals, @party_number, @now)
  claim customs.have_chosen(@colony.guests, result.guests, floes_of(@sea))

  var colony = @colony
  colony.settle(floes_of(@sea), @party.seals, @party_number, @now)
  colony
}

// What would become of each seal of the party if it arrived now.
pub fn Season.prospects(self) -> List<Fate> {
  claim result.size == @party.seals.size
  claim every fate in result {
    every guest in @colony.guests {
      if fate is :resting(berth) { guest.plate() != berth.plate }
    }
  }

  @with_party().guests[@colony.guests.size..].map(guest => guest.fate)
}

// The place that's offered to each seal of the party, which is the one that it would choose now.
pub fn Season.offers(self) -> List<Berth?> {
  claim every id: Int {
    (any offer in result { offer?.plate == id })
      == any fate in @prospects() { fate is :resting(berth) and berth.plate == id }
  }

  @prospects().map(fate => if fate is :resting(berth) { berth } else { none })
}

pub fn Season.has_room_for_all(self) -> Bool {
  claim result == every at, guest in @with_party().guests {
    at < @colony.guests.size or guest.fate is not :lost(_)
  }

  @prospects().all(fate => fate is :resting(_))
}

// The party can be called in early, but only if nobody would be lost.
pub fn Season.call_in(edit self) {
  claim if old @phase() == :playing and old @has_room_for_all() {
    @party_number == old @party_number + 1
      and @ticks_left == 40 * 30
      and customs.have_arrived(
        old @colony.guests,
        @colony.guests,
        old @party.seals,
        old @party_number,
        @now,
      )
      and customs.have_chosen(old @colony.guests, @colony.guests, floes_of(@sea))
  } else {
    identical(self, old self)
  }

  // Calling never costs a seal its place.
  claim every at, guest in @colony.guests {
    if at < old @colony.guests.size {
      guest == (old @colony.guests)[at]
    } else {
      guest.plate() is not none
    }
  }

  if @phase() != :playing or not @has_room_for_all() { return }
  @colony = @with_party()
  @await_next_party()
}

pub fn Season.score(self) -> Int {
  claim result == customs.score_of(@colony.guests, @phase() == :over)

  @colony.score(is_over: @phase() == :over)
}

// What the clock shows. It rounds up, as a level's does.
pub fn Season.seconds_left(self) -> Int { @ticks_left.ceil_div(ticks_per_second) }

pub fn Season.seconds_of_rest(self, guest: Guest) -> Int {
  (guest.leaves_at - @now).ceil_div(ticks_per_second)
}

// How much of the party's journey is left, from 1 down to 0.
pub fn Season.share_left(self) -> F64 { F64(@ticks_left) / F64(journey_ticks) }

// How long ago it began, not counting pauses.
pub fn Season.seconds(self) -> F64 { F64(@now + @ticks_over) * tick_seconds }

// How long ago it ended.
pub fn Season.seconds_over(self) -> F64 { F64(@ticks_over) * tick_seconds }

// Where the plate with this id is in the sea's list.
pub fn Season.position_of(self, id: Int) -> Int {
  @sea.plates.find_where(plate => plate.id == id) else panic("plate {id} isn't in the sea")
}
