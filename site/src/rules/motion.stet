// How the water carries plates about, and how they bounce. Nothing here changes a plate's outline.
import ./laws
import ./plate { Plate }
import ./point { Point, point }
import ./swell { Swell, heading }
import ./touch { Touch, touch }

// Two plates that touch, by their positions in the list.
pub data Contact { first: Int, second: Int, touch: Touch }

pub fn find_contacts(plates: [Plate]) -> List<Contact> {
  claim every contact in result { 0 <= contact.first < contact.second < plates.size }

  var contacts = List<Contact>()
  for second in 0..plates.size {
    for first in 0..second {
      if touch(plates[first].outline, plates[second].outline) is some(found) {
        contacts.push(Contact { first, second, touch: found })
      }
    }
  }

  contacts
}

// The share of the difference from the water's speed that a plate makes up in a second.
const drag = 2.6
const surge_speed = 88.0
const sway_speed = 34.0

pub fn carry(edit plate: Plate, swell: Swell, seconds: F64) {
  claim identical(plate.outline, old plate.outline)

  // A wide plate lies across several parts of a wave, whose pushes partly cancel.
  radius = plate.outline.mean_radius()
  response = swell.height.sqrt() / (1.0 + radius * radius / 12_000.0)

  // The id gives each plate its own sway and spin, so that they don't all move as one.
  quirk = F64(plate.id) * 2.4
  surge = heading * (surge_speed * swell.angle_at(plate.outline.center).cos())
  sway = heading.perpendicular() * (sway_speed * (0.7 * swell.phase + quirk).sin())

  // Waves carry ice along with them, so the eddy moves against them to keep the pack in view.
  current = eddy(plate.outline.center + heading * (55.0 * swell.height))
  water = current + (surge + sway) * response
  twist =
    (if plate.id % 2 == 0 { 1.0 } else { -1.0 }) * swell.height.sqrt() * 100.0 / (radius + 25.0)

  plate.velocity += (water - plate.velocity) * (drag * seconds)
  plate.spin += (twist - plate.spin) * (drag * seconds)
}

// A slow eddy turns the pack and keeps it together, so the sea needs no walls.
fn eddy(spot: Point) -> Point {
  spot.perpendicular() * 0.012 - point(spot.x * 0.095, spot.y * 0.125)
}

const bounciness = 0.35

// Plates at rest are left overlapping by this much, so that they go on touching.
const resting_overlap = 0.8

pub fn bounce(edit plates: [Plate], contacts: [Contact]) {
  claim laws.are_unchanged(old plates, plates)

  wanted = contacts.map(contact => parting_speed(plates, contact))
  for _ in 0..4 {
    for at, contact in contacts {
      lacking = wanted[at] + closing_speed(plates, contact)
      if lacking <= 0.0 { continue }

      (spot, normal) = (contact.touch.point, contact.touch.normal)
      give = softness(plates[contact.first], spot, normal)
        + softness(plates[contact.second], spot, normal)
      push(edit plates[contact.first], spot, normal * (-lacking / give))
      push(edit plates[contact.second], spot, normal * (lacking / give))
    }
  }
}

fn closing_speed(plates: [Plate], contact: Contact) -> F64 {
  spot = contact.touch.point
  relative = plates[contact.first].velocity_at(spot) - plates[contact.second].velocity_at(spot)
  relative.dot(contact.touch.normal)
}

// Plates part fast enough to rebound from a blow, or to work their way out of an overlap.
fn parting_speed(plates: [Plate], contact: Contact) -> F64 {
  rebound = bounciness * (closing_speed(plates, contact) - 12.0)
  escape = min(7.0 * (contact.touch.depth - resting_overlap), 70.0)
  if rebound > 0.0 { max(rebound, escape) } else { escape }
}

// A plate's mass is its area, and it turns like a disc of that area.
fn inertia(plate: Plate) -> F64 { 0.17 * plate.outline.area * plate.outline.area }

// How much speed this spot of the plate gains from one unit of push.
fn softness(plate: Plate, spot: Point, normal: Point) -> F64 {
  lever = (spot - plate.outline.center).cross(normal)
  1.0 / plate.outline.area + lever * lever / inertia(plate)
}

fn push(edit plate: Plate, spot: Point, impulse: Point) {
  plate.velocity += impulse / plate.outline.area
  plate.spin += (spot - plate.outline.center).cross(impulse) / inertia(plate)
}
