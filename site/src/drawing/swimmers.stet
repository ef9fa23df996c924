// The seals on the canvas. They circle ever closer to the ice, and then haul out, heaviest first.
import browser
import math { pi, tau }
import ../rules/game { Game }
import ../rules/plate { area_for }
import ../rules/point { Point, point, toward }
import ../rules/seals { Seal }
import ./ice { Pose }
import ./pen { Pen, add_circle, ease, noise, stroke_path }
import ./seal_art { Part }

const seconds_between_turns = 0.22
const seconds_to_land = 1.5

// `landing` runs from 0, as it leaves the ring, to 1, when it's lying on its plate. `beat` is an
// angle that times its strokes and its breaths.
pub data Swimmer { seal: Seal, spot: Point, bearing: F64, landing: F64, beat: F64 }

pub fn Swimmer.is_on_ice(self) -> Bool { @landing > 0.72 }

// Where every seal is. `pack` is half the size of the ice, and `poses` has one pose for each plate.
pub fn locate(game: Game, poses: [Pose], pack: Point, lag: F64) -> List<Swimmer> {
  var swimmers =
    circling(game.party.seals, pack, game.share_left(), game.sea.swell.after(lag).phase)
  if game.phase != :over { return swimmers }

  for turn, place in game.places() {
    at = place else continue
    waited = game.seconds_over() + lag - seconds_between_turns * F64(turn)
    swimmers[turn].haul_out(poses[at].center, turn, waited)
  }

  swimmers
}

// A party in the water. `distance` is 1 as it sets out, and 0 as it arrives.
pub fn circling(seals: [Seal], pack: Point, distance: F64, phase: F64) -> List<Swimmer> {
  ring = pack * (1.0 + 0.14 * distance) + point(30.0, 26.0)
  var swimmers = List<Swimmer>(), angle = 0.9 + 0.04 * phase
  for turn, seal in seals {
    half_length = 0.21 * size_of(seal)
    angle -= half_length
    swimmers.push(
      on_ring(seal, ring * (1.0 + 0.07 * F64(turn % 2)), angle, phase + 2.3 * F64(turn))
    )
    angle -= half_length
  }

  swimmers
}

fn on_ring(seal: Seal, ring: Point, angle: F64, beat: F64) -> Swimmer {
  course = toward(angle).perpendicular().times(ring)
  bearing = course.y.atan2(course.x) + 0.1 * beat.sin()
  Swimmer { seal, spot: toward(angle).times(ring), bearing, landing: 0.0, beat }
}

// Where it is this long after setting off for its plate. `turn` picks the way that it lies.
pub fn Swimmer.haul_out(edit self, plate: Point, turn: Int, seconds: F64) {
  (resting_bearing, progress) = (pi / 2.0 + 2.4 * (noise(turn, 5) - 0.5), seconds / seconds_to_land)
  course = plate - @spot
  inbound = turned_toward(@bearing, course.y.atan2(course.x), ease(5.0 * progress))
  @bearing = turned_toward(inbound, resting_bearing, ease(2.0 * progress - 1.6))
  @spot = @spot.mix(plate, ease(progress))
  @landing = progress.clamp(0.0, 1.0)
}

// Where it is this long after giving up.
pub fn Swimmer.swim_off(edit self, seconds: F64) {
  @bearing = turned_toward(@bearing, @spot.y.atan2(@spot.x), ease(seconds))
  @spot = outward(@spot, seconds)
  @landing = 0.0
}

// Whatever leaves goes straight out from the pack, ever faster.
pub fn outward(spot: Point, seconds: F64) -> Point {
  spot + toward(spot.y.atan2(spot.x)) * (30.0 * seconds * seconds)
}

fn turned_toward(from: F64, to: F64, share: F64) -> F64 {
  from + ((to - from + pi).floor_mod(tau) - pi) * share
}

// The scale at which a seal just fits the smallest plate that would bear it.
pub fn size_of(seal: Seal) -> F64 { (area_for(F64(seal.kilos)) / pi).sqrt() / 60.0 }

fn enter(pen: Pen, spot: Point, bearing: F64, scale: F64) {
  pen.save()
  pen.translate(spot.x, spot.y)
  pen.rotate(bearing)
  pen.scale(scale, scale)
}

pub fn draw_in_water(pen: Pen, swimmer: Swimmer) {
  enter(pen, swimmer.spot, swimmer.bearing, size_of(swimmer.seal))
  for ripple in 0..3 {
    spread = (0.2 * swimmer.beat + F64(ripple) / 3.0).floor_mod(1.0)
    pen.begin_path()
    pen.arc(30.0 - 80.0 * spread, 0, 24.0 + 26.0 * spread, -1.2, 1.2)
    stroke_path(pen, "#d8f6ff", 2.2, 0.4 * (1.0 - spread) * ease(6.0 * spread))
  }

  draw_body(pen, swimmer.seal, wag: 0.35 * (2.0 * swimmer.beat).sin(), is_dozing: false)

  pen.restore()
}

pub fn draw_on_ice(pen: Pen, swimmer: Swimmer) {
  hop = 1.0 + 0.25 * (pi * (swimmer.landing - 0.72) / 0.28).sin()
  scale = size_of(swimmer.seal) * hop * (1.0 + 0.012 * (0.5 * swimmer.beat).sin())
  draw_shadow(pen, swimmer.spot + point(-2.0, 3.5) * hop, swimmer.bearing, scale)
  enter(pen, swimmer.spot, swimmer.bearing, scale)
  is_dozing = swimmer.landing >= 1.0 and (0.11 * swimmer.beat).sin() > 0.45
  draw_body(pen, swimmer.seal, wag: 0.16 * (0.6 * swimmer.beat).sin(), is_dozing)
  pen.restore()
}

fn draw_shadow(pen: Pen, spot: Point, bearing: F64, scale: F64) {
  enter(pen, spot, bearing, scale)
  pen.global_alpha = 1.0
  pen.fill_style = "#a5c8dc"
  for path in seal_art.silhouette() { pen.fill(Path2D(path)) }

  pen.restore()
}

// Just the head, the right way up.
pub fn draw_face(pen: Pen, seal: Seal, center: Point, radius: F64) {
  enter(pen, center, pi / 2.0, radius / 16.8)
  pen.translate(-33, 0)
  pen.global_alpha = 1.0
  for part in seal_art.face(seal, is_dozing: false) { draw_part(pen, part) }

  pen.restore()
}

fn draw_body(pen: Pen, seal: Seal, wag: F64, is_dozing: Bool) {
  pen.global_alpha = 1.0
  enter(pen, point(-34.0, 0.0), wag, 1.0)
  pen.translate(34, 0)
  draw_part(pen, seal_art.tail_of(seal))
  pen.restore()
  for part in seal_art.parts_of(seal, is_dozing) { draw_part(pen, part) }
}

fn draw_part(pen: Pen, part: Part) {
  if part.width == 0.0 {
    pen.fill_style = part.color
    pen.fill(Path2D(part.path))
  } else {
    pen.stroke_style = part.color
    pen.line_width = part.width
    pen.stroke(Path2D(part.path))
  }
}
