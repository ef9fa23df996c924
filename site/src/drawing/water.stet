// The open water: its color, the swell, and the ripples that catch the light.
import browser
import math { tau }
import ../rules/point { Point, origin, point }
import ../rules/swell { Swell, heading, wavelength }
import ./pen { Pen, fill_path, noise, stroke_path, trace_line, trace_polygon }
import ./rect { Rect }
import ./sky { Sky }

// `visible` is the part of the sea that shows.
pub fn draw(pen: Pen, visible: Rect, swell: Swell, sky: Sky) {
  depths = pen.create_radial_gradient(0, 0, 60, 0, 0, reach_of(visible))
  depths.add_color_stop(0, sky.shallow)
  depths.add_color_stop(1, sky.deep)
  flood(pen, visible, depths)

  (x, y) = (visible.high().x, visible.low().y)
  reflection = pen.create_radial_gradient(x, y, 0, x, y, reach_of(visible))
  for stop in 0..=6 {
    share = F64(stop) / 6.0
    reflection.add_color_stop(
      share,
      "rgb({sky.glow} / {(0.5 * (1.0 - share).powi(2)).to_fixed(3)})",
    )
  }

  flood(pen, visible, reflection)
  draw_waves(pen, reach_of(visible), swell, sky)
  draw_ripples(pen, visible, swell, sky)
  draw_glitter(pen, visible, swell, sky)
}

// How far its farthest corner is from the middle of the sea.
fn reach_of(visible: Rect) -> F64 { visible.low().abs().max(visible.high().abs()).length() }

fn flood(pen: Pen, visible: Rect, paint: CanvasGradient) {
  (corner, size) = (visible.low(), visible.size())
  pen.global_alpha = 1.0
  pen.fill_style = paint
  pen.fill_rect(corner.x, corner.y, size.x, size.y)
}

// Flecks of the low sun or the aurora, which crowd toward the top right corner.
fn draw_glitter(pen: Pen, visible: Rect, swell: Swell, sky: Sky) {
  (corner, reach) = (point(visible.high().x, visible.low().y), reach_of(visible))
  pen.begin_path()
  for fleck in 0..170 {
    out = noise(fleck, 1)
    spot = corner + point(-noise(fleck, 2), noise(fleck, 3)) * (0.75 * out * reach + 60.0)
    length = (13.0 - 10.0 * out) * (0.35 * swell.phase + 50.0 * noise(fleck, 4)).sin()
    if length < 0.5 { continue }
    sway = heading * (14.0 * swell.height * swell.angle_at(spot).sin())
    pen.move_to(spot.x - sway.x - length, spot.y - sway.y)
    pen.line_to(spot.x - sway.x + length, spot.y - sway.y)
  }

  stroke_path(pen, sky.glint, 1.3, 0.45)
}

// Each wave is a stack of faint ribbons, light round its crest and dark in its trough.
fn draw_waves(pen: Pen, reach: F64, swell: Swell, sky: Sky) {
  if swell.height < 0.01 { return }
  traveled = swell.phase / tau * wavelength
  first = ((-reach - traveled) / wavelength).floor().to_int_clamped()
  last = ((reach - traveled) / wavelength).ceil().to_int_clamped()
  for wave in first..=last {
    crest = traveled + F64(wave) * wavelength
    for layer in 0..5 {
      (width, seed) = (12.0 + 22.0 * F64(layer), F64(wave) * 1.9 + F64(layer) * 0.45)
      trace_ribbon(pen, crest - width * 1.1, crest + width * 0.35, reach, seed + swell.phase * 0.3)
      fill_path(pen, sky.crest, 0.05 * swell.height)
      trough = crest + wavelength * 0.36
      trace_ribbon(pen, trough - width * 0.7, trough + width * 0.7, reach, seed - swell.phase * 0.3)
      fill_path(pen, sky.deep, 0.13 * swell.height)
    }

    draw_foam(pen, crest, reach, F64(wave) * 1.9 + swell.phase * 0.3, swell.height)
  }
}

fn draw_foam(pen: Pen, crest: F64, reach: F64, seed: F64, height: F64) {
  for strand in 0..3 {
    behind = F64(strand)
    trace_line(pen, wavy_line(crest + 4.0 - 8.0 * behind, reach, seed + 0.5 * behind))
    pen.set_line_dash([70.0 - 30.0 * behind, 16.0, 3.0, 9.0, 26.0, 34.0 + 20.0 * behind, 1.0, 14.0])
    stroke_path(pen, "#f2fdff", 2.4 - 0.6 * behind, (height - 0.35) * (0.75 - 0.22 * behind))
  }

  pen.set_line_dash(List<F64>())
}

fn trace_ribbon(pen: Pen, back: F64, front: F64, reach: F64, seed: F64) {
  trace_polygon(pen, wavy_line(back, reach, seed + 1.0) + wavy_line(front, reach, seed).reversed())
}

// A line that runs along the crests, `ahead` units down the swell from the origin.
fn wavy_line(ahead: F64, reach: F64, seed: F64) -> List<Point> {
  step = 22.0
  half = (reach / step).ceil().to_int_clamped(1, 120)
  List.filled_by(2 * half + 1, at => {
    across = step * F64(at - half)
    wobble = 9.0 * (across * 0.011 + seed).sin() + 4.0 * (across * 0.037 - 1.7 * seed).sin()
    origin + heading * (ahead + wobble) + heading.perpendicular() * across
  })
}

// One ripple comes and goes in each cell of a grid, and rides back and forth on the swell.
fn draw_ripples(pen: Pen, visible: Rect, swell: Swell, sky: Sky) {
  cell = max(52.0, reach_of(visible) / 18.0).floor()
  (low, high) = (visible.low() / cell, visible.high() / cell)
  pen.begin_path()
  for row in low.y.floor().to_int_clamped()..high.y.ceil().to_int_clamped() {
    for column in low.x.floor().to_int_clamped()..high.x.ceil().to_int_clamped() {
      luck = noise(column, row)
      length = 15.0 * (swell.phase * (0.15 + 0.2 * luck) + 40.0 * luck).sin()
      if length < 1.0 { continue }

      home = point(F64(column) + noise(row, column + 7), F64(row) + noise(column + 3, row)) * cell
      spot = home - heading * (20.0 * swell.height * swell.angle_at(home).sin())
      pen.move_to(spot.x - length, spot.y)
      pen.quadratic_curve_to(spot.x, spot.y + 0.3 * length, spot.x + length, spot.y)
    }
  }

  stroke_path(pen, sky.crest, 1.1, 0.17)
}
