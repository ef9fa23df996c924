// The whole pack of ice, and what one tick of calm or swell does to it.
import math { tau }
import random { Rng }
import ./laws
import ./motion { Contact }
import ./outline { Outline }
import ./plate { Plate, area_for, joined }
import ./point { Point, distance, point, toward }
import ./shapes
import ./swell { Swell }

pub const ticks_per_second = 30
pub const tick_seconds = 1.0 / F64(ticks_per_second)

pub data Weather {
  // How fast ice grows and freezes together, where 1 is usual.
  cold: F64 = 1.0,

  // The widest plate that can ride a full swell.
  full_span: F64 = 125.0,

  // Plates stop growing, and no new ones start, while all of them together could bear this much.
  // Joins go on, and the water that they freeze takes the ice past it.
  most_kilos: F64 = 2800.0,
}

// Something that can be seen and heard.
pub type Event = knock(spot: Point) | join(spot: Point) | snap(spot: Point, crack: Point)

// Where two plates are freezing together, and how far along they are from 0 to 1.
pub data Bond { spot: Point, progress: F64 }

pub type Sea {
  pub readonly weather: Weather,
  pub readonly plates: List<Plate>,
  pub readonly swell: Swell = Swell {},

  // The keys are the ids of the two plates.
  pub readonly bonds: Map<(Int, Int), Bond> = Map(),
  pub readonly next_id: Int,
  rng: Rng,
}
  // No plate is in the list twice, where two seals could each take it.
  claim every at, plate in @plates {
    plate.id < @next_id and every earlier in 0..at { @plates[earlier].id != plate.id }
  }

  // Whatever else other files call, now or later, is a tick or leaves the ice to drift.
  claim every pub method except [send_off] {
    laws.is_tick(old self, self) or laws.have_only_drifted(old @plates, @plates)
  }

  // No id is ever used again, so a plate that has gone never comes back.
  claim every method {
    @next_id >= old @next_id and every plate in @plates {
      plate.id >= old @next_id or any was in old @plates { was.id == plate.id }
    }
  }

  claim every method { identical(@weather, old @weather) }
  claim every method except [tick, rest, float] { identical(@swell, old @swell) }

pub fn Sea.new(weather: Weather, outlines: [Outline], seed: Int, rim: F64 = 0.0) -> Sea {
  plates = List.filled_by(outlines.size, id => Plate(id, outlines[id], rim))
  Sea { weather, plates, next_id: plates.size, rng: random.new(seed) }
}

pub fn Sea.safe_span(self) -> F64 { @swell.safe_span(@weather.full_span) }

// `taken` has the ids of the plates that seals are resting on.
pub fn Sea.tick(edit self, is_raised: Bool, taken: [Int] = []) -> List<Event> {
  claim if @swell.is_calm() { laws.are_still_there(taken, old @plates, @plates) }
  claim if @swell.is_calm() { Plate.knock_against never called }
  claim if not @swell.is_calm() { joined never called and Plate.grow never called }
  claim laws.is_tick(old self, self)
  claim laws.follows_the_hold(old @swell, @swell, is_raised)

  contacts = @float(is_raised)
  var events = List<Event>()
  if not @swell.is_calm() { @knock(contacts, edit events) }
  spec knocked = @plates
  motion.bounce(edit @plates, contacts)
  spec bounced = @plates
  if @swell.is_calm() { @freeze(contacts, taken, edit events) } else { @bonds.clear() }
  spec frozen = @plates
  @bend(edit events)

  // These name the lists that the plates passed through, which the laws ask for.
  proof {
    if @swell.is_calm() {
      prove laws.have_only_drifted(old @plates, bounced)
      laws.bending_keeps_frozen(bounced, frozen, @plates, @weather)
    } else {
      prove laws.have_only_knocked(laws.all_floated(old @plates, @swell), knocked)
      prove laws.have_only_snapped(knocked, @plates, @swell, @safe_span())
    }
  }

  events
}

// A tick in which the swell dies away and the plates keep their shapes.
pub fn Sea.rest(edit self) {
  claim laws.have_only_drifted(old @plates, @plates)
  claim Plate.knock_against never called and Plate.snapped never called
  claim joined never called and Plate.grow never called

  contacts = @float(false)
  motion.bounce(edit @plates, contacts)
  @bonds.clear()
  for edit plate in @plates { plate.bend(F64.infinity(), tick_seconds) }
}

// The plates with these ids leave the sea for good.
pub fn Sea.send_off(edit self, ids: [Int]) {
  claim identical(self, Sea { ..old self, plates: @plates })
  claim identical(@plates, (old @plates).filter(plate => not ids.has(plate.id)))

  @plates.retain(plate => not ids.has(plate.id))
}

fn Sea.float(edit self, is_raised: Bool) -> List<Contact> {
  claim laws.have_only_drifted(old @plates, @plates)
  claim identical(@plates, laws.all_floated(old @plates, @swell))
  claim laws.follows_the_hold(old @swell, @swell, is_raised)

  @swell.advance(is_raised, tick_seconds)
  for edit plate in @plates {
    plate.drift(tick_seconds)
    motion.carry(edit plate, @swell, tick_seconds)
  }

  motion.find_contacts(@plates)
}

fn Sea.knock(edit self, contacts: [Contact], edit events: List<Event>) {
  proved require every contact in contacts { contact.first != contact.second }
  claim laws.have_only_knocked(old @plates, @plates)

  for contact in contacts {
    // A plate that has changed can't change again in this tick.
    invariant every at, plate in @plates {
      identical(plate, (old @plates)[at]) or plate.is_just_knocked()
    }

    // Each is struck by the other as it was before either lost a corner.
    (first, second) = (@plates[contact.first], @plates[contact.second])
    on_first = @plates[contact.first].knock_against(second)
    on_second = @plates[contact.second].knock_against(first)
    if (on_first else on_second) is some(spot) { events.push(:knock(spot)) }
  }
}

fn Sea.bend(edit self, edit events: List<Event>) {
  claim laws.have_only_snapped(old @plates, @plates, @swell, @safe_span())
  claim if @swell.is_calm() { laws.are_unchanged(old @plates, @plates) }

  safe_span = @safe_span()
  for at in 0..@plates.size {
    // The plates before `at` have had their turn, and every half at the end came from one of them.
    invariant every later in at..old @plates.size {
      identical(@plates[later], (old @plates)[later])
    }

    invariant laws.have_only_snapped(old @plates, @plates, @swell, safe_span)
    invariant every extra in old @plates.size..@plates.size {
      any done in 0..at {
        laws.is_snap((old @plates)[done], @plates[done], @plates[extra], @swell, safe_span)
      }
    }

    @plates[at].bend(safe_span, tick_seconds)
    plate = @plates[at]
    (behind, ahead) = plate.snapped(@swell, safe_span, @next_id) else continue
    prove laws.is_snap((old @plates)[at], behind, ahead, @swell, safe_span)
    crack = plate.long_axis().perpendicular() * plate.outline.mean_radius()
    events.push(:snap(plate.outline.center, crack))
    @plates[at] = behind
    @plates.push(ahead)
    @next_id += 2
  }
}

// How much a plate's radius gains in a second, in open water and the usual cold.
const growth_rate = 1.1

fn Sea.freeze(edit self, contacts: [Contact], taken: [Int], edit events: List<Event>) {
  proved require every contact in contacts { contact.first < contact.second }
  claim laws.are_still_there(taken, old @plates, @plates)
  claim laws.have_only_frozen(old @plates, @plates, @weather)

  @grow()
  spec grown = @plates

  // A join moves plates in the list, which spoils the other contacts, so they wait for a tick.
  if @tighten_bonds(contacts, taken) is some(contact) and @join(contact) {
    events.push(:join(contact.touch.point))
  }

  prove laws.have_only_joined(grown, @plates)
}

fn Sea.grow(edit self) {
  claim laws.have_only_grown(old @plates, @plates, @weather)

  (area, limit) = (@plates.sum(plate => plate.outline.area), area_for(@weather.most_kilos))
  if not (area < limit) { return }
  pace = @weather.cold * min(3.0 * (1.0 - area / limit), 1.0) * tick_seconds
  for edit plate in @plates { plate.grow(growth_rate * pace) }
  if @rng.chance(3.0 * pace) { @seed_plate() }
}

// Starts a tiny plate, if the spot that's drawn is open water.
fn Sea.seed_plate(edit self) {
  spot = toward(tau * @rng.float()).times(point(340.0, 270.0)) * @rng.float().sqrt()
  if @plates.any(plate => distance(plate.outline.center, spot) < plate.outline.radius + 14.0) {
    return
  }

  @plates.push(Plate(@next_id, shapes.shard(edit @rng, spot, area_for(4.0))))
  @next_id += 1
}

// Returns a contact that has frozen solid. A bond is lost as soon as its plates part, or one of
// them is taken.
fn Sea.tighten_bonds(edit self, contacts: [Contact], taken: [Int]) -> Contact? {
  claim identical(self, Sea { ..old self, bonds: @bonds })
  claim if result is some(solid) {
    (any contact in contacts { identical(contact, solid) })
      and not taken.has(@plates[solid.first].id)
      and not taken.has(@plates[solid.second].id)
  }

  var bonds = Map<(Int, Int), Bond>(), solid: Contact? = none
  for contact in contacts {
    (first, second) = (@plates[contact.first], @plates[contact.second])
    if taken.has(first.id) or taken.has(second.id) { continue }
    gain = @weather.cold * tick_seconds / seconds_to_join(first, second)
    progress = (@bonds.get((first.id, second.id))?.progress else 0.0) + gain
    bonds[(first.id, second.id)] = Bond { spot: contact.touch.point, progress }
    if progress >= 1.0 { solid = contact }
  }

  @bonds = bonds
  solid
}

// Plates that lie side by side join sooner than those that meet tip to tip, and large ones and
// raised rims take longer. The ids spread the times, so that the joins come one by one.
fn seconds_to_join(first: Plate, second: Plate) -> F64 {
  radii = first.outline.mean_radius() + second.outline.mean_radius()
  apart = distance(first.outline.center, second.outline.center) / radii
  luck = (F64(first.id) * 0.618 + F64(second.id) * 0.377).floor_mod(1.0)
  rims = 1.0 + 0.25 * (first.rim + second.rim)
  (2.4 + 4.0 * luck) * (0.4 + radii / 115.0) * max(apart, 0.8).powi(3) * rims
}

fn Sea.join(edit self, contact: Contact) -> Bool {
  proved require contact.first < contact.second
  claim laws.have_only_joined(old @plates, @plates)
  claim every at, plate in old @plates {
    at == contact.first or at == contact.second or any same in @plates { same.id == plate.id }
  }

  both = joined(@plates[contact.first], @plates[contact.second], @next_id) else return false
  @plates[contact.first] = both
  _ = @plates.remove(contact.second)
  @next_id += 1
  true
}
