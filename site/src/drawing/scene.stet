// The whole picture, and what it remembers from one frame to the next.
import browser
import ../rules/game { Game }
import ../rules/point { Point, origin }
import ../rules/sea { Event }
import ./camera { Camera, Frame }
import ./ice
import ./labels
import ./pen { Pen }
import ./sky { sky_over }
import ./spray { Spray }
import ./swimmers
import ./water

pub type Scene { camera: Camera, spray: Spray }

pub fn Scene.new(frame: Frame, game: Game) -> Scene {
  Scene { camera: Camera.fitting(frame, game.sea.plates), spray: Spray() }
}

pub fn Scene.advance(edit self, frame: Frame, game: Game, events: [Event], seconds: F64) {
  @spray.advance(seconds)
  for event in events { @spray.add(event) }

  @camera.follow(frame, game.sea.plates, seconds)
}

// `size` is the canvas's size in CSS pixels, and `lag` is the time since the game's last tick.
pub fn Scene.draw(self, pen: Pen, size: Point, game: Game, lag: F64) {
  pen.save()
  pen.translate(@camera.center.x, @camera.center.y)
  pen.scale(@camera.zoom, @camera.zoom)
  pen.line_join = :round
  pen.line_cap = :round

  (plates, swell) = (game.sea.plates, game.sea.swell.after(lag))
  poses = plates.map(plate => ice.pose_of(plate, swell, lag))
  bounds = water.Bounds { low: @camera.to_sea(origin), high: @camera.to_sea(size) }
  water.draw(pen, bounds, swell, sky_over(game.level))
  seals = swimmers.locate(game, poses, @camera.pack, lag)
  for seal in seals.filter(seal => not seal.is_on_ice()) { swimmers.draw_in_water(pen, seal) }

  for at, plate in plates { ice.draw_underside(pen, plate, poses[at]) }

  for at, plate in plates { ice.draw_top(pen, plate, poses[at]) }

  if game.stage != :arrived { labels.draw(pen, labels.labels_for(game), plates, poses, @camera.zoom) }
  spray.draw_bonds(pen, game.sea)
  @spray.draw(pen)
  for seal in seals.filter(seal => seal.is_on_ice()) { swimmers.draw_on_ice(pen, seal) }

  pen.restore()
}
