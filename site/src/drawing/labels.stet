// What's written on the ice: each plate's size, a mark on those that the seals would choose, the
// time that a resting seal has left, and the warnings of thin ice.
import browser
import ../rules/game { Game }
import ../rules/plate { Plate }
import ../rules/point { Point, point }
import ../rules/seals { Seal }
import ../rules/season { Season }
import ../rules/thin_ice { Warning }
import ./ice { Pose }
import ./pen { Pen, stroke_path, trace_line, trace_polygon }
import ./rect { Rect }
import ./swimmers

const gold = "#ffc247"

// `at` is the plate's position in the sea, and `guest` is the seal that would choose it.
pub data Label { at: Int, text: Text, guest: Seal?, is_snug: Bool = false }

// A plate that's too small for anyone is left blank.
pub fn level_labels(game: Game) -> List<Label> {
  lightest = game.party.seals.last() else return []
  places = game.places()
  var labels = List<Label>()
  for at, plate in game.sea.plates {
    if plate.kilos() < lightest.kilos { continue }
    guest = places.find(at).map(turn => game.party.seals[turn])
    labels.push(Label { at, text: "{plate.kilos()}", guest })
  }

  labels
}

// Any free plate that would bear a pup may be wanted later, so they all have numbers.
pub fn season_labels(season: Season) -> List<Label> {
  offers = season.offers()
  var labels = List<Label>()
  for plate in season.free_plates() {
    if plate.kilos() < Seal.pup.kilos { continue }
    chooser = offers.find_where(offer => offer?.plate == plate.id)
    labels.push(Label {
      at: season.position_of(plate.id),
      text: "{plate.kilos()}",
      guest: chooser.map(turn => season.party.seals[turn]),
      is_snug: chooser is some(turn) and offers[turn]?.is_snug == true,
    })
  }

  labels
}

// A tag's mark and its shape tell the three kinds apart without their colors.
table Footing | mark: Str | ground: Str | ink: Str {
  safe        | ""        | "#061a28"   | "#ffffff"
  thin        | "! "      | "#ffa01e"   | "#1f1200"
  stranded    | "!! "     | "#c4141c"   | "#ffffff"
}

// `at` is the position of the seal's plate in the sea.
data Tag { at: Int, text: Text, seal: Seal, footing: Footing }

// The seconds that each resting seal has left.
fn clocks_of(season: Season, warnings: [Warning]) -> List<Tag> {
  var clocks = List<Tag>()
  for at, guest in season.colony.guests {
    :resting(berth) = guest.fate else continue
    footing: Footing = match warnings.first_where(warning => warning.guest == at) {
      none => :safe
      some(warning) => if warning.spare is none { :stranded } else { :thin }
    }

    text = "{footing.mark}{season.seconds_of_rest(guest)} s"
    clocks.push(Tag { at: season.position_of(berth.plate), text, seal: guest.seal, footing })
  }

  clocks
}

// Returns the font's size. Whole sizes let the browser reuse a font while the camera zooms.
fn choose_font(pen: Pen, zoom: F64) -> F64 {
  size = max(11.0 / zoom, 11.0).round()
  pen.font = "600 {size}px system-ui, sans-serif"
  pen.text_align = :center
  pen.text_baseline = :middle
  size
}

// Each is on a tag just below its seal. A phone has no other word of thin ice, so a warning moves
// as far as it must to be inside the window, and clear of the controls and the other tags.
pub fn draw_clocks(
  pen: Pen,
  season: Season,
  warnings: [Warning],
  poses: [Pose],
  visible: Rect,
  controls: [Rect],
  zoom: F64,
) {
  size = choose_font(pen, zoom)
  var taken: List<Rect> = controls
  for clock in clocks_of(season, warnings).sorted_by(clock => clock.footing != :safe) {
    spot = poses[clock.at].center + point(0.0, 44.0 * swimmers.size_of(clock.seal) + 0.6 * size)
    half = point(pen.measure_text(clock.text).width / 2.0 + 0.3 * size, 0.65 * size)
    var room = Rect { center: spot, half }

    // A window that's too small for the controls may have nowhere to move it to.
    if clock.footing != :safe and room.clear_of(taken, visible) is some(clear) { room = clear }

    pen.line_cap = if clock.footing == :stranded { :square } else { :round }
    draw_tag(pen, clock.text, room.center, size, clock.footing.ground, clock.footing.ink)
    taken.push(room)
  }

  pen.line_cap = :round
}

fn draw_tag(pen: Pen, text: Str, spot: Point, size: F64, ground: Str, ink: Str) {
  half = point(pen.measure_text(text).width / 2.0 - 0.35 * size, 0.0)
  trace_line(pen, [spot - half, spot + half])
  stroke_path(pen, ground, 1.2 * size)
  pen.fill_style = ink
  pen.fill_text(text, spot.x, spot.y)
}

pub fn draw(pen: Pen, labels: [Label], plates: [Plate], poses: [Pose], zoom: F64) {
  size = choose_font(pen, zoom)
  for label in labels {
    var spot = poses[label.at].center
    if label.guest is some(seal) {
      radius = 3.0 + 17.0 * swimmers.size_of(seal)
      draw_ring(pen, plates[label.at], spot)
      swimmers.draw_face(pen, seal, spot - point(0.0, 5.5), radius)
      if label.is_snug {
        draw_tag(
          pen,
          "×2",
          spot - point(0.0, radius + 4.0 + 0.6 * size),
          size,
          gold,
          ink: "#2b1c00",
        )
      }

      spot += point(0.0, radius + 3.0)
    }

    write(pen, label.text, spot, halo: plates[label.at].strain)
  }
}

// The halo keeps a number clear of the crack that runs under it.
fn write(pen: Pen, text: Str, spot: Point, halo: F64) {
  if halo > 0.0 {
    pen.global_alpha = min(3.0 * halo, 1.0)
    pen.stroke_style = "#ffe3d6"
    pen.line_width = 4.5
    pen.stroke_text(text, spot.x, spot.y)
  }

  pen.global_alpha = 0.9
  pen.fill_style = "#0c3650"
  pen.fill_text(text, spot.x, spot.y)
}

fn draw_ring(pen: Pen, plate: Plate, center: Point) {
  trace_polygon(pen, plate.outline.corners.map(corner => center + corner - plate.outline.center))
  stroke_path(pen, gold, 3.2)
}

// It's dark, and inside the rim, where a gold ring is on the edge. It looks the same at any zoom.
pub fn draw_spares(pen: Pen, warnings: [Warning], plates: [Plate], poses: [Pose], zoom: F64) {
  pen.save()
  pen.line_cap = :butt
  pen.set_line_dash([4.0 / zoom, 3.0 / zoom])
  for at, plate in plates {
    if not warnings.any(warning => warning.spare?.id == plate.id) { continue }
    (center, corners) = (plate.outline.center, plate.outline.corners)
    trace_polygon(pen, corners.map(corner => poses[at].center + (corner - center) * 0.88))
    stroke_path(pen, "#0c3650", 1.5 / zoom)
  }

  pen.restore()
}
