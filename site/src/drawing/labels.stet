// What's written on the ice: each plate's size, and a mark on those that the seals would choose.
import browser
import ../rules/game { Game }
import ../rules/plate { Plate }
import ../rules/point { Point, point }
import ../rules/seals { Seal }
import ./ice { Pose }
import ./pen { Pen, stroke_path, trace_polygon }
import ./swimmers

const gold = "#ffc247"

pub fn draw(pen: Pen, game: Game, poses: [Pose], zoom: F64) {
  lightest = game.party.seals.last() else return
  places = game.places()

  // Whole sizes let the browser reuse a font while the camera zooms.
  pen.font = "600 {max(11.0 / zoom, 11.0).round()}px system-ui, sans-serif"
  pen.text_align = :center
  pen.text_baseline = :middle
  for at, plate in game.sea.plates {
    if places.find(at) is some(turn) {
      draw_choice(pen, plate, poses[at].center, game.party.seals[turn])
    } else if plate.kilos() >= lightest.kilos {
      write_size(pen, plate, poses[at].center)
    }
  }
}

fn draw_choice(pen: Pen, plate: Plate, center: Point, seal: Seal) {
  trace_polygon(pen, plate.outline.corners.map(corner => center + corner - plate.outline.center))
  stroke_path(pen, gold, 3.2)

  radius = 3.0 + 17.0 * swimmers.size_of(seal)
  swimmers.draw_face(pen, seal, center - point(0.0, 5.5), radius)
  write_size(pen, plate, center + point(0.0, radius + 3.0))
}

fn write_size(pen: Pen, plate: Plate, spot: Point) {
  pen.global_alpha = 0.85
  pen.fill_style = if plate.is_pancake() { "#174a66" } else { "#082c44" }
  pen.fill_text("{plate.kilos()}", spot.x, spot.y)
}
