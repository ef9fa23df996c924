// The light that each level and season is played in.
import ../rules/levels { Level }
import ../rules/session { Session }

// `glow` is the red, green and blue of the sky's reflection.
pub table Sky | shallow: Str | deep: Str | glow: Str     | glint: Str | crest: Str {
  morning     | "#12566b"    | "#05202f" | "90 205 205"  | "#ffe9b8"  | "#9fe0e8"
  noon        | "#115a86"    | "#041d38" | "110 190 255" | "#ffffff"  | "#a5dcff"
  dusk        | "#33477a"    | "#100f2e" | "255 120 150" | "#ffd0b0"  | "#e0b6dc"
  night       | "#0b3550"    | "#030b1c" | "40 225 160"  | "#b6ffdf"  | "#7fe6d2"
}

pub fn sky_over(session: Session) -> Sky {
  match session {
    :level(game) => sky_for(game.level)
    :season(season) => Sky.all[season.number % Sky.all.size]
  }
}

table sky_for(level: Level) -> Sky {
  :first_ice or :from_nothing   => :morning
  :mothers or :steep_seas       => :noon
  :great_sheet or :old_whiskers => :dusk
  :hard_frost or :whole_colony  => :night
}
