// The whole picture, and what it remembers from one frame to the next.
import browser
import ../rules/sea { Event, Sea }
import ../rules/session { Session }
import ../rules/thin_ice { Warning }
import ./camera { Camera }
import ./herd { Herd }
import ./ice { Pose }
import ./labels { Label, level_labels, season_labels }
import ./pen { Pen }
import ./rect { Rect }
import ./sky { sky_over }
import ./spray { Spray }
import ./swimmers { Swimmer }
import ./tags { Tag, tags_of }
import ./water

pub type Scene { camera: Camera, spray: Spray, herd: Herd }

pub fn Scene.new(frame: Rect, session: Session) -> Scene {
  Scene { camera: Camera.fitting(frame, session.sea().plates), spray: Spray(), herd: Herd() }
}

pub fn Scene.advance(
  edit self,
  frame: Rect,
  session: Session,
  events: [Event],
  seconds: F64,
  lag: F64,
) {
  @spray.advance(seconds)
  for event in events { @spray.add(event) }

  @camera.follow(frame, session.sea().plates, seconds)
  if session is :season(season) {
    @herd.follow(season, poses_of(season.sea, lag), @camera.pack, lag)
  }
}

fn poses_of(sea: Sea, lag: F64) -> List<Pose> {
  swell = sea.swell.after(lag)
  sea.plates.map(plate => ice.pose_of(plate, swell, lag))
}

// What a level or a season shows besides its water and its ice. Once it's over, nothing is marked.
data Figures {
  seals: List<Swimmer>,
  labels: List<Label> = [],
  warnings: List<Warning> = [],
  tags: List<Tag> = [],
}

fn Scene.figures(self, session: Session, poses: [Pose], lag: F64) -> Figures {
  is_over = session.phase() == :over
  match session {
    :level(game) => {
      seals = swimmers.locate(game, poses, @camera.pack, lag)
      if is_over { return Figures { seals } }
      Figures { seals, labels: level_labels(game) }
    }
    :season(season) => {
      seals = @herd.swimmers()
      if is_over { return Figures { seals } }
      warnings = thin_ice.warnings(season)
      Figures { seals, labels: season_labels(season), tags: tags_of(season, warnings), warnings }
    }
  }
}

// `canvas` and the `controls` that lie over it are in CSS pixels. `lag` is the time since
// the game's last tick.
pub fn Scene.draw(self, pen: Pen, canvas: Rect, controls: [Rect], session: Session, lag: F64) {
  (sea, zoom) = (session.sea(), @camera.zoom)
  (visible, covered) = (@camera.to_sea(canvas), controls.map(control => @camera.to_sea(control)))
  poses = poses_of(sea, lag)
  figures = @figures(session, poses, lag)

  pen.save()
  pen.translate(@camera.center.x, @camera.center.y)
  pen.scale(zoom, zoom)
  pen.line_join = :round
  pen.line_cap = :round

  // The layers go from the bottom up.
  water.draw(pen, visible, sea.swell.after(lag), sky_over(session))
  for seal in figures.seals.filter(it => not it.is_on_ice()) { swimmers.draw_in_water(pen, seal) }

  for at, plate in sea.plates { ice.draw_underside(pen, plate, poses[at]) }

  for at, plate in sea.plates { ice.draw_top(pen, plate, poses[at]) }

  labels.draw_spares(pen, figures.warnings, sea.plates, poses, zoom)
  labels.draw(pen, figures.labels, sea.plates, poses, zoom)
  spray.draw_bonds(pen, sea)
  @spray.draw(pen)
  for drifter in @herd.drifters {
    ice.draw_underside(pen, drifter.plate, drifter.pose)
    ice.draw_top(pen, drifter.plate, drifter.pose)
  }

  for seal in figures.seals.filter(it => it.is_on_ice()) { swimmers.draw_on_ice(pen, seal) }

  tags.draw(pen, figures.tags, poses, visible, covered, zoom)
  pen.restore()
}
