// The whole picture, and what it remembers from one frame to the next.
import browser
import ../rules/point { Point, origin }
import ../rules/sea { Event, Sea }
import ../rules/session { Session }
import ../rules/thin_ice { Warning }
import ./camera { Camera }
import ./herd { Herd }
import ./ice { Pose }
import ./labels
import ./pen { Pen }
import ./rect { Rect }
import ./sky { sky_over }
import ./spray { Spray }
import ./swimmers
import ./tags
import ./water

pub type Scene { camera: Camera, spray: Spray, herd: Herd }

pub fn Scene.new(frame: Rect, session: Session) -> Scene {
  Scene { camera: Camera.fitting(frame, session.sea().plates), spray: Spray(), herd: Herd() }
}

pub fn Scene.advance(
  edit self,
  frame: Rect,
  session: Session,
  events: [Event],
  seconds: F64,
  lag: F64,
) {
  @spray.advance(seconds)
  for event in events { @spray.add(event) }

  @camera.follow(frame, session.sea().plates, seconds)
  if session is :season(season) {
    @herd.follow(season, poses_of(season.sea, lag), @camera.pack, lag)
  }
}

fn poses_of(sea: Sea, lag: F64) -> List<Pose> {
  swell = sea.swell.after(lag)
  sea.plates.map(plate => ice.pose_of(plate, swell, lag))
}

// `size` is the canvas's size and `controls` is what lies over it, both in CSS pixels. `lag` is the
// time since the game's last tick.
pub fn Scene.draw(self, pen: Pen, size: Point, controls: [Rect], session: Session, lag: F64) {
  pen.save()
  pen.translate(@camera.center.x, @camera.center.y)
  pen.scale(@camera.zoom, @camera.zoom)
  pen.line_join = :round
  pen.line_cap = :round

  (plates, swell) = (session.sea().plates, session.sea().swell.after(lag))
  poses = poses_of(session.sea(), lag)
  visible = @camera.to_sea(Rect.between(origin, size))
  water.draw(pen, visible, swell, sky_over(session))
  seals = match session {
    :level(game) => swimmers.locate(game, poses, @camera.pack, lag)
    :season(_) => @herd.swimmers()
  }

  for seal in seals.filter(seal => not seal.is_on_ice()) { swimmers.draw_in_water(pen, seal) }

  for at, plate in plates { ice.draw_underside(pen, plate, poses[at]) }

  for at, plate in plates { ice.draw_top(pen, plate, poses[at]) }

  warnings: List<Warning> = if session is :season(season) { thin_ice.warnings(season) } else { [] }
  labels.draw_spares(pen, warnings, plates, poses, @camera.zoom)

  is_over = session.phase() == :over
  if not is_over {
    written = match session {
      :level(game) => labels.level_labels(game)
      :season(season) => labels.season_labels(season)
    }

    labels.draw(pen, written, plates, poses, @camera.zoom)
  }

  spray.draw_bonds(pen, session.sea())
  @spray.draw(pen)
  for drifter in @herd.drifters {
    ice.draw_underside(pen, drifter.plate, drifter.pose)
    ice.draw_top(pen, drifter.plate, drifter.pose)
  }

  for seal in seals.filter(seal => seal.is_on_ice()) { swimmers.draw_on_ice(pen, seal) }

  if session is :season(season) and not is_over {
    covered = controls.map(control => @camera.to_sea(control))
    tags.draw(pen, tags.tags_of(season, warnings), poses, visible, covered, @camera.zoom)
  }

  pen.restore()
}
