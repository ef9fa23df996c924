// The side panel: the level or the season, its clock, the party, and the stars or the score.
import icons { Icon }
import ./drawing/seal_art
import ./play
import ./rules/colony { Floe }
import ./rules/game { Game, fine_roundness, seconds_to_spare }
import ./rules/levels { Level }
import ./rules/plate { Plate }
import ./rules/seals { Party, Seal }
import ./rules/season { Season, losses_to_end, seconds_between_parties }
import ./rules/thin_ice

pub view Panel() {
  <aside aria-label="The party">
    match play.session {
      :level(game) => <LevelPanel game={game}/>
      :season(season) => <SeasonPanel season={season}/>
    }
  </aside>
}

view LevelPanel(game: Game) {
  <header>
    <small>"Level {game.level.number()} of {Level.all.size}"</small>
    <h1>{game.level.title}</h1>
  </header>
  <Countdown seconds={game.seconds_left()} total={game.level.seconds} ending="The seals are here"/>
  <Guests party={game.party} places={level_places(game)}/>
  <Goals game={game}/>
}

view SeasonPanel(season: Season) {
  <header>
    <small>"Season {season.number}"</small>
    <h1>"Party {season.party_number}"</h1>
  </header>
  <Countdown
    seconds={season.seconds_left()}
    total={seconds_between_parties}
    ending="The season is over"
  />
  if play.phase != :over {
    <Guests party={season.party} places={season_places(season)}/>
  }
  <div class="tally">
    <p>"Score " <b>"{season.score()}"</b></p>
    <p>
      "Seals lost " <b>"{season.colony.lost_count()}"</b>
      if play.phase != :over { " of {losses_to_end}" }
    </p>
  </div>
  <Resters season={season}/>
}

// `ending` takes the clock's place once the play is over.
view Countdown(seconds: Int, total: Int, ending: Str) {
  live is_over = play.phase == :over

  <div class="countdown" class.late={seconds <= 10 and not @is_over}>
    <p role="timer">
      if @is_over { {ending} } else { "Seals arrive in " <b>"{seconds} s"</b> }
    </p>
    <div class="track"><div style.width="{100 * seconds / total}%"></div></div>
  </div>
}

// `kilos` is the size of the plate that a seal would choose.
data Place { kilos: Int, is_snug: Bool = false }

fn level_places(game: Game) -> List<Place?> {
  game.places().map(place => Place { kilos: game.sea.plates[try place].kilos() })
}

fn season_places(season: Season) -> List<Place?> {
  season.offers().map(offer => {
    berth = try offer
    plate = season.sea.plates[season.position_of(berth.plate)]
    Place { kilos: plate.kilos(), is_snug: berth.is_snug }
  })
}

view Guests(party: Party, places: [Place?]) {
  live unplaced = if play.phase == :over { "left swimming" } else { "no place yet" }

  <ol class="guests" aria-label="Seals, in the order that they choose">
    for turn, seal in party.seals key turn {
      <li class.placed={places[turn] is not none}>
        <Portrait seal={seal}/>
        <span class="name">{seal.title}</span>
        <span class="weight">"{seal.kilos} kg"</span>
        <span class="place">
          if places[turn] is some(place) { "{place.kilos} kg pancake" } else { {@unplaced} }
        </span>
        if places[turn]?.is_snug == true { <SnugMark/> }
      </li>
    }
  </ol>
}

view SnugMark() {
  <span class="snug" role="img" aria-label="Snug, scores double">"×2"</span>
}

view Resters(season: Season) {
  live warnings = thin_ice.warnings(season)

  <ul class="resters" aria-label="Resting seals">
    for at, guest in season.colony.guests key at {
      :resting(berth) = guest.fate else continue
      <li>
        <span class="kind">{guest.seal.title}</span>
        if berth.is_snug { <SnugMark/> }
        <span class="rest">
          if play.phase == :over { "resting" } else { "{season.seconds_of_rest(guest)} s left" }
        </span>
        if @warnings.first_where(warning => warning.guest == at) is some(warning) {
          <span class="thin" class.stranded={warning.spare is none}>
            {warning_text(season.sea.plates[season.position_of(berth.plate)], warning.spare)}
          </span>
        }
      </li>
    }
  </ul>
}

fn warning_text(plate: Plate, spare: Floe?) -> Text {
  way_out = spare.map(floe => "spare: {floe.raft.kilos} kg") else "no spare"
  "{plate.kilos()} kg, {percent(plate.outline.roundness())}% round, {way_out}"
}

view Portrait(seal: Seal) {
  <svg class="portrait" viewBox="-24 7 48 48" aria-hidden="true">
    <g transform="rotate(90)" stroke-linecap="round">
      for at, part in seal_art.parts_of(seal) key at {
        if part.width == 0.0 {
          <path d={part.path} fill={part.color}/>
        } else {
          <path d={part.path} fill="none" stroke={part.color} stroke-width={part.width}/>
        }
      }
    </g>
  </svg>
}

view Goals(game: Game) {
  live stars = game.stars()
  live least = game.least_roundness().map(percent)

  <ul class="goals" aria-label="Stars">
    <Goal is_won={@stars.all_rest}>"A place for every seal"</Goal>
    <Goal is_won={@stars.is_round}>
      "Every place {percent(fine_roundness)}% round"
      if @least is some(least) { <small>" (least {least}%)"</small> }
    </Goal>
    <Goal is_won={@stars.is_early}>"{seconds_to_spare} seconds to spare"</Goal>
  </ul>
}

view Goal(is_won: Bool, children: view()) {
  <li class.won={is_won}>
    <span class="star" role="img" aria-label={if is_won { "Won" } else { "Not won" }}>
      <Icon name={icons.star}/>
    </span>
    <span>children()</span>
  </li>
}

// It rounds down, so a plate never seems to reach a goal that it has just missed.
fn percent(share: F64) -> Int { (100.0 * share).floor().to_int_clamped(0, 100) }
