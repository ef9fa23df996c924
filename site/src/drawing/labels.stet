// What's marked on the plates: each one's size, a gold ring and a face on those that the seals
// would choose, and a dashed ring on the spares.
import browser
import ../rules/game { Game }
import ../rules/plate { Plate }
import ../rules/point { Point, point }
import ../rules/seals { Seal }
import ../rules/season { Season }
import ../rules/thin_ice { Warning }
import ./ice { Pose }
import ./lettering { choose_font, draw_badge, half_of_badge }
import ./pen { Pen, stroke_path, trace_polygon }
import ./rect { Rect }
import ./swimmers

const gold = "#ffc247"

// `at` is the plate's position in the sea, and `guest` is the seal that would choose it.
pub data Label { at: Int, text: Text, guest: Seal?, is_snug: Bool = false }

// A plate that's too small for anyone is left blank.
pub fn level_labels(game: Game) -> List<Label> {
  lightest = game.party.seals.last() else return []
  places = game.places()
  var labels = List<Label>()
  for at, plate in game.sea.plates {
    if plate.kilos() < lightest.kilos { continue }
    guest = places.find(at).map(turn => game.party.seals[turn])
    labels.push(Label { at, text: "{plate.kilos()}", guest })
  }

  labels
}

// Any free plate that would bear a pup may be wanted later, so they all have numbers.
pub fn season_labels(season: Season) -> List<Label> {
  offers = season.offers()
  var labels = List<Label>()
  for plate in season.free_plates() {
    if plate.kilos() < Seal.pup.kilos { continue }
    chooser = offers.find_where(offer => offer?.plate == plate.id)
    labels.push(Label {
      at: season.position_of(plate.id),
      text: "{plate.kilos()}",
      guest: chooser.map(turn => season.party.seals[turn]),
      is_snug: chooser is some(turn) and offers[turn]?.is_snug == true,
    })
  }

  labels
}

pub fn draw(pen: Pen, labels: [Label], plates: [Plate], poses: [Pose], zoom: F64) {
  if labels.is_empty() { return }
  font_size = choose_font(pen, zoom)
  for label in labels {
    var spot = poses[label.at].center
    if label.guest is some(seal) {
      radius = 3.0 + 17.0 * swimmers.size_of(seal)
      draw_ring(pen, plates[label.at], spot)
      swimmers.draw_face(pen, seal, spot - point(0.0, 5.5), radius)
      if label.is_snug {
        draw_snug_mark(pen, spot - point(0.0, radius + 4.0), font_size)
      }

      spot += point(0.0, radius + 3.0)
    }

    write(pen, label.text, spot, halo: plates[label.at].strain)
  }
}

// `foot` is the middle of its bottom edge.
fn draw_snug_mark(pen: Pen, foot: Point, font_size: F64) {
  half = half_of_badge(pen, "×2", font_size)
  draw_badge(pen, Rect { center: foot - point(0.0, half.y), half }, "×2", gold, ink: "#2b1c00")
}

// The halo keeps a number clear of the crack that runs under it.
fn write(pen: Pen, text: Str, spot: Point, halo: F64) {
  if halo > 0.0 {
    pen.global_alpha = min(3.0 * halo, 1.0)
    pen.stroke_style = "#ffe3d6"
    pen.line_width = 4.5
    pen.stroke_text(text, spot.x, spot.y)
  }

  pen.global_alpha = 0.9
  pen.fill_style = "#0c3650"
  pen.fill_text(text, spot.x, spot.y)
}

fn draw_ring(pen: Pen, plate: Plate, center: Point) {
  trace_polygon(pen, plate.outline.corners.map(corner => center + corner - plate.outline.center))
  stroke_path(pen, gold, 3.2)
}

// It's dark, and inside the rim, where a gold ring is on the edge. It looks the same at any zoom.
pub fn draw_spares(pen: Pen, warnings: [Warning], plates: [Plate], poses: [Pose], zoom: F64) {
  pen.save()
  pen.line_cap = :butt
  pen.set_line_dash([4.0 / zoom, 3.0 / zoom])
  for at, plate in plates {
    if not warnings.any(warning => warning.spare?.id == plate.id) { continue }
    (center, corners) = (plate.outline.center, plate.outline.corners)
    trace_polygon(pen, corners.map(corner => poses[at].center + (corner - center) * 0.88))
    stroke_path(pen, "#0c3650", 1.5 / zoom)
  }

  pen.restore()
}
