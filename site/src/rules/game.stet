// One level in play: the sea, the party that's on its way, and how it ends.
import ./laws
import ./levels { Level }
import ./phase { Phase }
import ./sea { Event, Sea, ticks_per_second }
import ./seals { Party }
import ./seating { Places, is_fair, seat }

// What it takes to earn the second star and the third.
pub const fine_roundness = 0.9
pub const seconds_to_spare = 20

// Each Bool is a star, and there are none unless every seal has a place.
pub data Stars { all_rest: Bool, is_round: Bool, is_early: Bool }

pub type Game {
  pub readonly level: Level,
  pub readonly party: Party,
  pub readonly sea: Sea,
  pub readonly phase: Phase = :waiting,
  pub readonly ticks_left: Int,
  ticks_over: Int = 0,
}
  // The party is never late.
  claim @ticks_left > 0 or (@ticks_left == 0 and @phase == :over)

  // Only a tick changes the sea or the clock, and nothing changes who's coming.
  claim every method except [tick] { identical(@sea, old @sea) and @ticks_left == old @ticks_left }
  claim every method { @level == old @level and @party == old @party }

  // Once the party is here, no seal loses its place and no star is won or lost.
  claim every method {
    if old @phase == :over {
      @phase == :over and @places() == old @places() and @stars() == old @stars()
    }
  }

pub fn Game.new(level: Level) -> Game {
  Game {
    level,
    party: level.party(),
    sea: level.sea(),
    ticks_left: level.seconds * ticks_per_second,
  }
}

// A game that's already won, to show behind the title.
pub fn Game.showcase() -> Game {
  party = Party([:bearded, :hooded, :harp, :ribbon, :ringed, :pup, :pup])
  var sea = levels.finished_sea()

  // The plates are laid out roughly, and need a moment to float apart.
  for _ in 0..2 * ticks_per_second { sea.rest() }

  Game { level: :first_ice, party, sea, phase: :over, ticks_left: 0 }
}

pub fn Game.begin(edit self) {
  claim @phase == if old @phase == :waiting { :playing } else { old @phase }

  if @phase == :waiting { @phase = :playing }
}

// The ice only changes shape while the party is on its way, so its places are settled once it's
// here.
pub fn Game.tick(edit self, is_raised: Bool) -> List<Event> {
  claim if old @phase == :playing {
    laws.is_tick(old @sea, @sea) and laws.follows_the_hold(old @sea.swell, @sea.swell, is_raised)
  }

  claim if old @phase != :playing {
    laws.have_only_drifted(old @sea.plates, @sea.plates) and @phase == old @phase
  }

  claim @ticks_left == old @ticks_left - (if old @phase == :playing { 1 } else { 0 })
  claim if old @phase == :playing {
    @phase == if @ticks_left > 0 { :playing } else { :over }
  }

  if @phase != :playing {
    if @phase == :over { @ticks_over += 1 }
    @sea.rest()
    return []
  }

  @ticks_left -= 1
  if @ticks_left <= 0 { @phase = :over }
  @sea.tick(is_raised)
}

// The plate that each seal would choose now, by its position in the sea.
pub fn Game.places(self) -> Places {
  claim is_fair(@party, @sea.plates.map(plate => plate.as_raft()), result)

  seat(@party, @sea.plates.map(plate => plate.as_raft()))
}

pub fn Game.has_room_for_all(self) -> Bool {
  claim result == every place in @places() { place is not none }

  not @places().has(none)
}

// The party can be called in early, but only if nobody would be left in the water.
pub fn Game.call_in(edit self) {
  claim @phase == old @phase or (@phase == :over and (old self).has_room_for_all())
  claim if old @phase == :playing and (old self).has_room_for_all() { @phase == :over }
  claim identical(self, Game { ..old self, phase: @phase })

  if @phase == :playing and @has_room_for_all() { @phase = :over }
}

// What the clock shows. It rounds up, so that it only reaches 0 as the party arrives.
pub fn Game.seconds_left(self) -> Int {
  claim (result - 1) * ticks_per_second < @ticks_left <= result * ticks_per_second

  @ticks_left.ceil_div(ticks_per_second)
}

// How much of the party's journey is left, from 1 down to 0.
pub fn Game.share_left(self) -> F64 { F64(@ticks_left) / F64(@level.seconds * ticks_per_second) }

// How long ago the party arrived.
pub fn Game.seconds_over(self) -> F64 { F64(@ticks_over) / F64(ticks_per_second) }

// The roundness of the least round plate that a seal has chosen.
pub fn Game.least_roundness(self) -> F64? {
  @places().filter_map(place => @sea.plates[try place].outline.roundness()).min()
}

pub fn Game.stars(self) -> Stars {
  claim (result.count() > 0) == (every place in @places() { place is not none })
  claim result.all_rest == (result.count() > 0)

  // The second star goes by the chosen plates alone. A party of nobody doesn't get it.
  claim result.is_round
    == (result.all_rest and @party.seals.size > 0 and every place in @places() {
      if place is some(at) { @sea.plates[at].outline.roundness() >= 0.9 }
    })

  // The third goes by the clock, so nobody who sees 20 on it is refused.
  claim result.is_early == (result.all_rest and @seconds_left() >= 20)

  all_rest = @has_room_for_all()
  Stars {
    all_rest,
    is_round: all_rest and (@least_roundness() else 0.0) >= fine_roundness,
    is_early: all_rest and @seconds_left() >= seconds_to_spare,
  }
}

pub fn Stars.count(self) -> Int {
  claim result == Int(@all_rest) + Int(@is_round) + Int(@is_early)

  [@all_rest, @is_round, @is_early].count(is_won => is_won)
}
