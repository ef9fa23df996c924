// The sentences that the page says about levels, seasons, advice and results.
import ./rules/advice { Advice }
import ./rules/colony { Loss, seconds_of_rest }
import ./rules/game { Game }
import ./rules/levels { Level }
import ./rules/season { seconds_between_parties }

pub table briefing(level: Level) -> Str {
  :first_ice    => "Five pups need a nap. Hold the swell up, and let the plates knock each other round."
  :mothers      => "These plates are too small for the mothers. Begin with a calm, so the ice grows and joins."
  :great_sheet  => "One sheet, and eight seals who won't share. Snap it up, but not too finely."
  :old_whiskers => "A full swell snaps any plate that could bear him. Press in short bursts to keep it gentle."
  :from_nothing => "There's hardly any ice yet. Be patient, and let the cold do its work."
  :hard_frost   => "Tonight plates freeze together over twice as fast. Don't leave your pancakes lying still."
  :steep_seas   => "Steep waves snap narrower plates, and the guests are heavy. Keep a light touch."
  :whole_colony => "Everyone is coming. Grow the big plates first, and round them gently."
}

pub const season_briefing = "A party arrives every {seconds_between_parties} seconds. "
  + "Each seal rests for {seconds_of_rest}, floats away on its plate, and scores its kilos. "
  + "A snug place, up to 1½ times its weight, scores ×2. "
  + "A seal with no place is lost, and three lost end the season. "
  + "Its number fixes the ice and the parties."

pub table loss(why: Loss) -> Str {
  :too_small    => "no free plate was large enough."
  :not_pancakes => "the free plates that were large enough weren't pancakes."
}

pub fn hint(advice: Advice) -> Text {
  match advice {
    :crack_under(seal) =>
      "The plate under a {seal.title.lower_ascii()} is cracking. Let go for a moment!"
    :snap => "There are too few plates. Hold the swell to snap a wide one."
    :ease_off => "A plate that you need is cracking. Let go for a moment!"
    :call_in => "Everyone has a place! Call them in, or keep rounding."
    :grow(seal) =>
      "A {seal.title.lower_ascii()} needs a larger plate. Let the calm grow and join the ice."
    :round_off => "There's enough ice. Hold the swell to knock it round."
  }
}

pub fn verdict(game: Game) -> Text {
  swimming = game.places().count(place => place is none)
  if swimming > 0 {
    return "{swimming.with_noun("seal is", "seals are")} still swimming"
  }

  if game.level == :whole_colony { "The whole colony is asleep" } else { "Every seal is resting" }
}
