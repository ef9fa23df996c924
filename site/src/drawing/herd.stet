// A season's seals on the canvas. The rules move a seal in one tick, and this shows it on its way.
import ../rules/colony { Fate }
import ../rules/plate { Plate }
import ../rules/point { Point, origin }
import ../rules/season { Season, seconds_between_parties }
import ./ice { Pose }
import ./pen { ease }
import ./swimmers { Swimmer, circling, outward }

// By then, whatever has left is far off any screen.
const seconds_in_sight = 9.0

// A seal's latest move: where it was, and when. `plate` is the last one that it was seen on.
data Move { fate: Fate, from: Swimmer, since: F64, plate: Plate? }

// A plate that's floating away, and so is no longer in the sea.
pub data Drifter { plate: Plate, pose: Pose }

// Both lists go by the order that the seals came in, and `shown` ends with the party on its way.
pub type Herd {
  moves: List<Move> = [],
  shown: List<Swimmer?> = [],
  pub readonly drifters: List<Drifter> = [],
}

pub fn Herd.new() -> Herd { Herd {} }

pub fn Herd.swimmers(self) -> List<Swimmer> { @shown.filter_map(swimmer => swimmer) }

// `pack` is half the size of the ice, and `poses` has one pose for each plate.
pub fn Herd.follow(edit self, season: Season, poses: [Pose], pack: Point, lag: F64) {
  (now, phase) = (season.seconds() + lag, season.sea.swell.after(lag).phase)
  var shown = List<Swimmer?>()
  @drifters.clear()
  for at, guest in season.colony.guests {
    if @moves.get(at)?.fate != guest.fate {
      from = (@shown.get(at) else none) else circling([guest.seal], pack, 0.0, phase)[0]
      move = Move { fate: guest.fate, from, since: now, plate: @moves.get(at)?.plate }
      if at < @moves.size { @moves[at] = move } else { @moves.push(move) }
    }

    edit move = @moves[at]
    seconds = now - move.since
    var swimmer = Swimmer { ..move.from, beat: phase + 2.3 * F64(at) }
    match guest.fate {
      :resting(berth) => {
        position = season.position_of(berth.plate)
        move.plate = season.sea.plates[position]
        swimmer.haul_out(poses[position].center, at, seconds)

        // One that has slipped scrambles over the ice, since under it, it would seem to be gone.
        if move.from.is_on_ice() { swimmer.landing = 0.75 + 0.25 * swimmer.landing }
      }
      :floated(_) => if seconds < seconds_in_sight and move.plate is some(plate) {
        swimmer.spot = outward(plate.outline.center, seconds)
        swimmer.landing = 1.0
        @drifters.push(Drifter { plate, pose: Pose { center: swimmer.spot, turn: 0.0, lift: 0.0 } })
      }
      :lost(_) => swimmer.swim_off(seconds)
    }

    shown.push(if guest.fate is :resting(_) or seconds < seconds_in_sight { swimmer } else { none })
  }

  if season.ticks_left > 0 {
    for swimmer in circling(season.party.seals, pack, distance_of(season, lag), phase) {
      shown.push(swimmer)
    }
  }

  @shown = shown
}

// Each party after the first swims in from far off, and then circles as a level's does.
fn distance_of(season: Season, lag: F64) -> F64 {
  if season.party_number == 1 or season.phase() == :over { return season.share_left() }
  swum = (1.0 - season.share_left()) * F64(seconds_between_parties) + lag
  season.share_left() + 16.0 * (1.0 - ease(0.5 + swum / 5.0))
}
