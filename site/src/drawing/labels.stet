// What's written on the ice: each plate's size, and a mark on those that the seals would choose.
import browser
import ../rules/game { Game }
import ../rules/plate { Plate }
import ../rules/point { Point, point }
import ../rules/seals { Seal }
import ./ice { Pose }
import ./pen { Pen, stroke_path, trace_polygon }
import ./swimmers

const gold = "#ffc247"

// `at` is the plate's position in the sea, and `guest` is the seal that would choose it.
data Label { at: Int, text: Text, guest: Seal? }

// A plate that's too small for anyone is left blank.
fn labels_for(game: Game) -> List<Label> {
  lightest = game.party.seals.last() else return []
  places = game.places()
  var labels = List<Label>()
  for at, plate in game.sea.plates {
    if plate.kilos() < lightest.kilos { continue }
    guest = places.find(at).map(turn => game.party.seals[turn])
    labels.push(Label { at, text: "{plate.kilos()}", guest })
  }

  labels
}

pub fn draw(pen: Pen, game: Game, poses: [Pose], zoom: F64) {
  // Whole sizes let the browser reuse a font while the camera zooms.
  pen.font = "600 {max(11.0 / zoom, 11.0).round()}px system-ui, sans-serif"
  pen.text_align = :center
  pen.text_baseline = :middle
  for label in labels_for(game) {
    var spot = poses[label.at].center
    if label.guest is some(seal) {
      radius = 3.0 + 17.0 * swimmers.size_of(seal)
      draw_ring(pen, game.sea.plates[label.at], spot)
      swimmers.draw_face(pen, seal, spot - point(0.0, 5.5), radius)
      spot += point(0.0, radius + 3.0)
    }

    write(pen, label.text, spot, halo: game.sea.plates[label.at].strain)
  }
}

// The halo keeps a number clear of the crack that runs under it.
fn write(pen: Pen, text: Str, spot: Point, halo: F64) {
  if halo > 0.0 {
    pen.global_alpha = min(3.0 * halo, 1.0)
    pen.stroke_style = "#ffe3d6"
    pen.line_width = 4.5
    pen.stroke_text(text, spot.x, spot.y)
  }

  pen.global_alpha = 0.9
  pen.fill_style = "#0c3650"
  pen.fill_text(text, spot.x, spot.y)
}

fn draw_ring(pen: Pen, plate: Plate, center: Point) {
  trace_polygon(pen, plate.outline.corners.map(corner => center + corner - plate.outline.center))
  stroke_path(pen, gold, 3.2)
}
