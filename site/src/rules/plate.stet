// One plate of ice. Only this file can change a plate's outline, so these functions are all the
// ways in which that happens.
import ./outline { Outline, longest_diagonal }
import ./point { Point, distance, origin, toward }
import ./reshaping
import ./seating { Raft }
import ./swell { Swell }
import ./touch { Touch, has_corner, meet_at, touch }

const area_per_kilo = 50.0

// A plate is a pancake once it's this round and its rim is fully raised.
pub const pancake_roundness = 0.85
const rim_per_knock = 0.04

// Plates that meet more slowly than this only nudge each other.
const knocking_speed = 9.0
const seconds_between_knocks = 0.1

// No chip takes a corner that's farther from the blow than this share of the plate's mean radius.
const longest_chip = 0.8

pub type Plate {
  pub readonly id: Int,
  pub readonly outline: Outline,

  // From 0 for a flat edge to 1 for a full rim of the slush that knocks throw up.
  pub readonly rim: F64,

  // From 0 to 1, where the next crest snaps it.
  pub readonly strain: F64 = 0.0,

  // The two plates that it was frozen together from, which still show through.
  pub readonly cores: List<Outline> = [],
  pub readonly age: F64 = 0.0,

  // How far it has turned, in radians.
  pub readonly bearing: F64 = 0.0,
  knocked_at: F64 = 0.0,
  pub velocity: Point = origin,
  pub spin: F64 = 0.0,
}
  claim 0.0 <= @rim <= 1.0

  // Only a knock changes a plate's rim.
  claim every method except [knock_against] { identical(@rim, old @rim) }

pub fn Plate.new(id: Int, take outline: Outline, rim: F64 = 0.0) -> Plate {
  require 0.0 <= rim <= 1.0

  Plate { id, outline, rim }
}

pub fn area_for(kilos: F64) -> F64 { kilos * area_per_kilo }

pub fn Plate.kilos(self) -> Int { (@outline.area / area_per_kilo).floor().to_int_clamped(0) }

pub fn Plate.is_pancake(self) -> Bool { @rim >= 1.0 and @outline.roundness() >= pancake_roundness }

pub fn Plate.as_raft(self) -> Raft {
  claim result.is_pancake == (@rim == 1.0 and @outline.roundness() >= 0.85)
  claim result.kilos == @kilos()

  Raft { kilos: @kilos(), is_pancake: @is_pancake() }
}

pub fn Plate.velocity_at(self, spot: Point) -> Point {
  @velocity + (spot - @outline.center).perpendicular() * @spin
}

pub fn Plate.drift(edit self, seconds: F64) {
  claim @outline.corners.size == old @outline.corners.size

  (pivot, turn, slide) = (@outline.center, @spin * seconds, @velocity * seconds)
  @outline = @outline.moved(pivot, turn, slide)
  @cores = @cores.map(core => core.moved(pivot, turn, slide))
  @bearing += turn
  @age += seconds
}

// Adds about this much to its radius.
pub fn Plate.grow(edit self, width: F64) {
  claim @outline.corners.size == old @outline.corners.size

  @outline = @outline.scaled(1.0 + width / @outline.mean_radius())
}

// Takes a knock if `other` is running into it, and returns where.
pub fn Plate.knock_against(edit self, other: Plate) -> Point? {
  claim if result is none { identical(self, old self) }
  claim if result is some(spot) { collide_at(old self, other, spot) }
  claim if result is some(spot) {
    every corner in old @outline.corners {
      has_corner(@outline, corner) or distance(corner, spot) < 0.8 * old @outline.mean_radius()
    }
  }

  // Each knock raises a twenty-fifth of a full rim, and none lowers it.
  claim if result is not none { @rim == min(old @rim + 0.04, 1.0) }
  claim @rim >= old @rim

  // It can't take another until it has drifted on.
  claim if result is not none { @is_just_knocked() and not (old self).is_just_knocked() }

  if not (@age - @knocked_at >= seconds_between_knocks) { return none }
  contact = try touch(@outline, other.outline)
  if not are_colliding(self, other, contact) { return none }

  @outline = reshaping.chipped(@outline, contact.point, chip_reach(@outline, contact.point))
  @rim = min(@rim + rim_per_knock, 1.0)
  @knocked_at = @age
  contact.point
}

pub spec fn Plate.is_just_knocked(self) -> Bool { identical(@knocked_at, @age) }

// They meet at the spot, and are running into each other there.
spec fn collide_at(first: Plate, second: Plate, spot: Point) -> Bool {
  approach = first.velocity_at(spot) - second.velocity_at(spot)
  meet_at(first.outline, second.outline, spot)
    and approach.length() >= knocking_speed
    and touch(first.outline, second.outline) is some(contact)
    and approach.dot(contact.normal) > 0.0
}

pub fn are_colliding(first: Plate, second: Plate, contact: Touch) -> Bool {
  closing = first.velocity_at(contact.point) - second.velocity_at(contact.point)
  closing.length() >= knocking_speed and closing.dot(contact.normal) > 0.0
}

// The more the ice sticks out at the spot, the more of it breaks off.
fn chip_reach(outline: Outline, spot: Point) -> F64 {
  radius = outline.mean_radius()
  excess = distance(outline.center, spot) / radius - 1.0
  min(radius * (0.11 + 1.8 * excess), longest_chip * radius)
}

// Returns the plate that two make by freezing together, or none if they don't touch.
pub fn joined(first: Plate, second: Plate, id: Int) -> Plate? {
  claim if result is not none {
    any spot: Point { meet_at(first.outline, second.outline, spot) }
  }

  // It has half their mean rim, so no seal rests on a fresh join.
  claim if result is some(both) {
    both.rim == (first.rim + second.rim) / 4.0 and not both.is_pancake()
  }

  _ = try touch(first.outline, second.outline)
  outline = try reshaping.wrapped(first.outline, second.outline)
  share = second.outline.area / (first.outline.area + second.outline.area)
  Plate {
    id,
    outline,

    // The new edge between them is flat, so part of the rim has to be raised again.
    rim: (first.rim + second.rim) / 4.0,
    cores: [first.outline, second.outline],
    velocity: first.velocity.mix(second.velocity, share),
  }
}

const seconds_to_crack = 1.1
const seconds_to_heal = 1.0

// Strain builds up while the plate is wider than the swell allows, and eases when it isn't.
pub fn Plate.bend(edit self, safe_span: F64, seconds: F64) {
  claim identical(@outline, old @outline)

  change = if @outline.span > safe_span {
    seconds / seconds_to_crack
  } else {
    -seconds / seconds_to_heal
  }

  @strain = (@strain + change).clamp(0.0, 1.0)
}

// The direction of its greatest width. It cracks at right angles to this, through its center.
pub fn Plate.long_axis(self) -> Point { longest_diagonal(@outline.corners).normalize_or_zero() }

// Returns its two halves if a crest snaps it. They take the ids `id` and `id + 1`.
pub fn Plate.snapped(self, swell: Swell, safe_span: F64, id: Int) -> (Plate, Plate)? {
  claim if result is some((behind, ahead)) {
    @outline.span > safe_span
      and swell.has_crest_at(@outline.center)
      and (every corner in @outline.corners {
        has_corner(behind.outline, corner) or has_corner(ahead.outline, corner)
      })
  }

  // Each half has a third of the rim, so no seal rests on a fresh break.
  claim if result is some((behind, ahead)) {
    every half in [behind, ahead] { half.rim == @rim / 3.0 and not half.is_pancake() }
  }

  if not (@strain >= 1.0 and @outline.span > safe_span) { return none }
  if not swell.has_crest_at(@outline.center) { return none }
  axis = @long_axis()
  (behind, ahead) = try reshaping.broken(@outline, @outline.center, axis)
  (@half(id, behind, -axis), @half(id + 1, ahead, axis))
}

const parting_speed = 22.0

fn Plate.half(self, id: Int, take outline: Outline, away: Point) -> Plate {
  velocity = @velocity_at(outline.center) + away * parting_speed
  Plate { ..self, id, outline, velocity, rim: @rim / 3.0, strain: 0.0 }
}
