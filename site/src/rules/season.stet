// One season in play: party after party on one sea, until too many seals are lost.
import ./almanac { SeasonNumber }
import ./colony { Berth, Colony, Fate, Floe, Guest }
import ./sea { Event, Sea, tick_seconds, ticks_per_second }
import ./seals { Party }

pub type Phase = waiting | playing | over

pub const seconds_between_parties = 40
pub const losses_to_end = 3

const journey_ticks = seconds_between_parties * ticks_per_second

pub type Season {
  pub readonly number: SeasonNumber,
  pub readonly sea: Sea,
  pub readonly colony: Colony,

  // The party that's on its way. At the end, it's the one that the season reached.
  pub readonly party_number: Int = 1,
  pub readonly party: Party,
  pub readonly ticks_left: Int = journey_ticks,

  // The ticks of play so far, by which the seals rest.
  pub readonly now: Int = 0,
  has_begun: Bool = false,
  ticks_over: Int = 0,
}
  // A resting seal's plate is in the sea, and can bear it.
  claim every guest in @colony.guests {
    if guest.plate() is some(id) {
      any plate in @sea.plates { plate.id == id and plate.as_raft().can_bear(guest.seal) }
    }
  }

pub fn Season.new(number: SeasonNumber) -> Season {
  sea = almanac.starting_sea(number)
  Season { number, sea, colony: Colony(), party: almanac.party(number, 1) }
}

pub fn Season.phase(self) -> Phase {
  if not @has_begun { return :waiting }
  if @colony.lost_count() < losses_to_end { :playing } else { :over }
}

pub fn Season.begin(edit self) { @has_begun = true }

// Nothing moves at the briefing, or the ice would depend on how long that was open.
pub fn Season.tick(edit self, is_raised: Bool) -> List<Event> {
  if @phase() == :waiting { return [] }
  if @phase() == :over {
    @ticks_over += 1
    @sea.rest()
    return []
  }

  @now += 1
  @ticks_left -= 1
  @sea.send_off(@colony.see_off(@now))
  events = @sea.tick(is_raised, @colony.taken())

  arrivals = if @ticks_left == 0 { @party } else { Party([]) }
  @colony.settle(floes_of(@sea), arrivals.seals, @party_number, @now)
  if @ticks_left == 0 and @phase() == :playing { @await_next_party() }
  events
}

fn floes_of(sea: Sea) -> List<Floe> {
  sea.plates.map(plate => Floe { id: plate.id, raft: plate.as_raft() })
}

fn Season.await_next_party(edit self) {
  @party_number += 1
  @party = almanac.party(@number, @party_number)
  @ticks_left = journey_ticks
}

// The colony as it would be if the party arrived now.
fn Season.with_party(self) -> Colony {
  var colony = @colony
  colony.settle(floes_of(@sea), @party.seals, @party_number, @now)
  colony
}

// What would become of each seal of the party if it arrived now.
pub fn Season.prospects(self) -> List<Fate> {
  @with_party().guests[@colony.guests.size..].map(guest => guest.fate)
}

pub fn Season.has_room_for_all(self) -> Bool { @prospects().all(fate => fate is :resting(_)) }

// The party can be called in early, but only if nobody would be lost.
pub fn Season.call_in(edit self) {
  if @phase() != :playing or not @has_room_for_all() { return }
  @colony = @with_party()
  @await_next_party()
}

pub fn Season.score(self) -> Int { @colony.score(is_over: @phase() == :over) }

// What the clock shows. It rounds up, as a level's does.
pub fn Season.seconds_left(self) -> Int { @ticks_left.ceil_div(ticks_per_second) }

pub fn Season.seconds_of_rest(self, guest: Guest) -> Int {
  (guest.leaves_at - @now).ceil_div(ticks_per_second)
}

// How much of the party's journey is left, from 1 down to 0.
pub fn Season.share_left(self) -> F64 { F64(@ticks_left) / F64(journey_ticks) }

// How long ago it began, not counting pauses.
pub fn Season.seconds(self) -> F64 { F64(@now + @ticks_over) * tick_seconds }

// How long ago it ended.
pub fn Season.seconds_over(self) -> F64 { F64(@ticks_over) * tick_seconds }

// Where a seal's plate is in the sea's list.
pub fn Season.position_of(self, berth: Berth) -> Int {
  @sea.plates.find_where(plate => plate.id == berth.plate) else panic("a seal's plate is missing")
}
