// The tag under each resting seal, which has the seconds that it has left and warns of thin ice.
import browser
import ../rules/point { point }
import ../rules/seals { Seal }
import ../rules/season { Season }
import ../rules/thin_ice { Warning }
import ./ice { Pose }
import ./lettering { choose_font, draw_badge, half_of_badge }
import ./pen { Pen }
import ./rect { Rect }
import ./swimmers

// A tag's mark and its shape tell the three kinds apart without their colors.
table Footing | mark: Str | ground: Str | ink: Str {
  safe        | ""        | "#061a28"   | "#ffffff"
  thin        | "! "      | "#ffa01e"   | "#1f1200"
  stranded    | "!! "     | "#c4141c"   | "#ffffff"
}

// `at` is the position of the seal's plate in the sea.
pub type Tag { at: Int, text: Text, seal: Seal, footing: Footing }

pub fn tags_of(season: Season, warnings: [Warning]) -> List<Tag> {
  var tags = List<Tag>()
  for at, guest in season.colony.guests {
    plate = guest.plate() else continue
    footing: Footing = match warnings.first_where(warning => warning.guest == at) {
      none => :safe
      some(warning) => if warning.spare is none { :stranded } else { :thin }
    }

    text = "{footing.mark}{season.seconds_of_rest(guest)} s"
    tags.push(Tag { at: season.position_of(plate), text, seal: guest.seal, footing })
  }

  tags
}

// The space that a tag keeps clear all round it, as a share of the font's size.
const margin = 0.05

// Each is just below its seal. A phone has no other word of thin ice, so a warning moves as far as
// it must to be inside the window, and clear of the controls and the other tags.
pub fn draw(pen: Pen, tags: [Tag], poses: [Pose], visible: Rect, controls: [Rect], zoom: F64) {
  if tags.is_empty() { return }
  font_size = choose_font(pen, zoom)
  var taken: List<Rect> = controls
  for tag in tags.sorted_by(tag => tag.footing != :safe) {
    half = half_of_badge(pen, tag.text, font_size)
    spot = poses[tag.at].center + point(0.0, 44.0 * swimmers.size_of(tag.seal) + half.y)
    var room = Rect { center: spot, half: half + point(margin, margin) * font_size }

    // A window that's too small for the controls may have nowhere to move it to.
    if tag.footing != :safe and room.clear_of(taken, visible) is some(clear) { room = clear }

    badge = Rect { center: room.center, half }
    pen.line_cap = if tag.footing == :stranded { :square } else { :round }
    draw_badge(pen, badge, tag.text, tag.footing.ground, tag.footing.ink)
    taken.push(room)
  }

  pen.line_cap = :round
}
