// The plates. Young ice is dark and glassy, and it whitens as knocks raise its rim.
import browser
import math { tau }
import ../rules/plate { Plate }
import ../rules/point { Point, point, toward }
import ../rules/swell { Swell }
import ./pen { Pen, add_circle, ease, fill_path, noise, stroke_path, trace_line, trace_polygon }

// A plate is drawn where it will be `lag` seconds after the last tick, lifted by the wave under it.
pub data Pose { center: Point, turn: F64, lift: F64 }

pub fn pose_of(plate: Plate, swell: Swell, lag: F64) -> Pose {
  center = plate.outline.center + plate.velocity * lag
  lift = swell.height * swell.angle_at(center).cos()
  Pose { center: center - point(0.0, 3.0 * lift), turn: plate.spin * lag, lift }
}

// Saves the pen's state, and moves it so that the plate's own corners land in this pose.
fn enter(pen: Pen, plate: Plate, pose: Pose, drop: F64) {
  pen.save()
  pen.translate(pose.center.x, pose.center.y + drop)
  pen.rotate(pose.turn)
  pen.translate(-plate.outline.center.x, -plate.outline.center.y)
}

// New plates, and the new ice in a join, fade in over their first second.
fn solidity(plate: Plate) -> F64 { ease(0.1 + plate.age / 1.1) }

// The slush round a plate and the side that shows below it, which go under all the plates' tops.
pub fn draw_underside(pen: Pen, plate: Plate, pose: Pose) {
  enter(pen, plate, pose, drop: 1.8 + 1.6 * plate.rim + pose.lift)
  trace_polygon(pen, plate.outline.corners)
  stroke_path(pen, "#6fd6e6", 11.0, 0.1 * solidity(plate))
  fill_path(pen, "#3f8fae", (0.45 + 0.5 * plate.rim) * solidity(plate))
  pen.restore()
}

pub fn draw_top(pen: Pen, plate: Plate, pose: Pose) {
  enter(pen, plate, pose, drop: 0.0)
  trace_polygon(pen, plate.outline.corners)
  if plate.is_pancake() {
    fill_path(pen, "#dceef5")
  } else {
    fill_path(pen, "#9cc9dd", (0.62 + 0.3 * plate.rim) * solidity(plate))
  }

  pen.save()
  pen.clip()
  draw_cores(pen, plate)
  draw_frost(pen, plate)
  draw_hollow(pen, plate)
  if plate.strain > 0.0 { draw_crack(pen, plate) }
  pen.restore()

  draw_rim(pen, plate)
  trace_polygon(pen, plate.outline.corners)
  fill_path(pen, if pose.lift > 0.0 { "#ffffff" } else { "#1668a8" }, 0.14 * pose.lift.abs())
  pen.restore()
}

fn draw_cores(pen: Pen, plate: Plate) {
  for core in plate.cores {
    trace_polygon(pen, core.corners)
    fill_path(pen, "#8bbdd4", 1.2 * (1.0 - solidity(plate)))
    stroke_path(pen, "#ffffff", 1.6, 0.85 - 0.5 * solidity(plate))
  }
}

// Needles of frost, which turn with the plate and so show that it's turning.
fn draw_frost(pen: Pen, plate: Plate) {
  radius = plate.outline.mean_radius()
  pen.begin_path()
  for needle in 0..(radius / 3.0).to_int_clamped(2, 70) {
    out = radius * noise(needle, plate.id).sqrt()
    spot = plate.outline.center + toward(plate.bearing + tau * noise(plate.id, needle + 40)) * out
    half = toward(plate.bearing + F64(needle) * 1.05)
      * ((1.5 + 5.0 * noise(needle, 9)) * (1.15 - plate.rim))
    pen.move_to(spot.x - half.x, spot.y - half.y)
    pen.line_to(spot.x + half.x, spot.y + half.y)
  }

  stroke_path(pen, "#ffffff", 0.9 + plate.rim, (0.3 + 0.35 * plate.rim) * solidity(plate))
}

fn rim_width(plate: Plate) -> F64 {
  plate.rim * (2.0 + 0.055 * min(plate.outline.mean_radius(), 90.0))
}

// The shadow that the rim casts inward, away from the light at the top right.
fn draw_hollow(pen: Pen, plate: Plate) {
  width = rim_width(plate)
  trace_polygon(pen, plate.outline.corners.map(corner => corner + point(-0.35, 0.6) * width))
  stroke_path(pen, "#5e9fc0", 2.0 * width + 1.0, 0.36 * plate.rim)
  stroke_path(pen, "#5e9fc0", 4.0 * width + 1.0, 0.13 * plate.rim)
}

fn draw_rim(pen: Pen, plate: Plate) {
  (center, width) = (plate.outline.center, rim_width(plate))
  inset = 1.0 - 0.5 * width / plate.outline.mean_radius()
  corners = plate.outline.corners.map(corner => center + (corner - center) * inset)
  trace_polygon(pen, corners)
  if not plate.is_pancake() {
    stroke_path(pen, "#e6f7ff", 1.2 + 0.6 * width, 0.8 * solidity(plate))
    return
  }

  // A finished rim is heaped with lumps of slush.
  stroke_path(pen, "#ffffff", width)
  pen.begin_path()
  for at, corner in corners {
    middle = corner.mix(corners[(at + 1) % corners.size], 0.5)
    for spot in [corner, middle] {
      grain = (spot - center).rotate(toward(-plate.bearing))
      add_circle(pen, spot, width * (0.6 + 0.17 * (grain.x * 0.9).sin() * (grain.y * 0.7).cos()))
    }
  }

  fill_path(pen, "#ffffff")
}

// A warning along the line where the plate will snap, which spreads from its middle.
fn draw_crack(pen: Pen, plate: Plate) {
  axis = plate.long_axis()
  spread = axis * (14.0 + 0.3 * plate.outline.mean_radius())
  (from, to) = (plate.outline.center - spread, plate.outline.center + spread)
  glow = pen.create_linear_gradient(from.x, from.y, to.x, to.y)
  glow.add_color_stop(0, "#ff806a00")
  glow.add_color_stop(0.5, "#ff806a")
  glow.add_color_stop(1, "#ff806a00")
  trace_polygon(pen, plate.outline.corners)
  pen.global_alpha = 0.9 * plate.strain.sqrt()
  pen.fill_style = glow
  pen.fill()

  half = axis.perpendicular() * (plate.outline.mean_radius() * (0.2 + plate.strain))
  trace_line(pen, List.filled_by(11, at => {
    plate.outline.center + half * (F64(at - 5) / 5.0) + axis * (9.0 * noise(at, plate.id) - 4.5)
  }))

  stroke_path(pen, "#ffe3d6", 5.0, 0.8 * plate.strain)
  stroke_path(pen, "#7a1e0c", 1.6, 0.3 + plate.strain)
}
