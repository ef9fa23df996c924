// The swell, which is the one thing that the player controls.
import math { tau }
import ./point { Point, point }

const seconds_to_rise = 3.0
const seconds_to_fall = 1.2

// Below this height the sea is calm.
const calm_height = 0.12

pub const wavelength = 330.0
const seconds_per_wave = 1.7

// The way that the crests travel.
pub const heading = point(0.96, 0.28)

// `height` runs from 0 for a flat sea to 1 for a full swell. `phase` is in radians.
pub data Swell { height: F64 = 0.0, phase: F64 = 0.0 }

pub fn Swell.advance(edit self, is_raised: Bool, seconds: F64) {
  // Holding raises it until it's full, and letting go lowers it until it's flat.
  claim if 0.0 <= old @height <= 1.0 and 0.01 <= seconds <= 1.0 {
    if is_raised {
      old @height < @height < 1.0 or @height == 1.0
    } else {
      0.0 < @height < old @height or @height == 0.0
    }
  }

  change = if is_raised { seconds / seconds_to_rise } else { -seconds / seconds_to_fall }
  @height = (@height + change).clamp(0.0, 1.0)
  @phase = @after(seconds).phase
}

// The same waves, a little farther on.
pub fn Swell.after(self, seconds: F64) -> Swell {
  Swell { ..self, phase: @phase + tau * seconds / seconds_per_wave }
}

pub fn Swell.is_calm(self) -> Bool { @height < calm_height }

// The wave's angle at this spot, whose cosine is 1 on a crest and -1 in a trough.
pub fn Swell.angle_at(self, spot: Point) -> F64 { tau * spot.dot(heading) / wavelength - @phase }

pub fn Swell.has_crest_at(self, spot: Point) -> Bool { @angle_at(spot).cos() > 0.9 }

// The widest plate that can ride this swell. A full one strains anything wider than `full_span`.
pub fn Swell.safe_span(self, full_span: F64) -> F64 {
  if @is_calm() { F64.infinity() } else { full_span / @height }
}
