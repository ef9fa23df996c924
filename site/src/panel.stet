// The side panel: the level, its clock, the party and the stars to play for.
import icons { Icon }
import ./drawing/seal_art
import ./play
import ./rules/game { Game, fine_roundness, seconds_to_spare }
import ./rules/levels { Level }
import ./rules/seals { Seal }

pub view Panel() {
  <aside aria-label="The party">
    match play.session {
      :level(game) => <LevelPanel game={game}/>
      :season(_) => {}
    }
  </aside>
}

view LevelPanel(game: Game) {
  <header>
    <small>"Level {game.level.number()} of {Level.all.size}"</small>
    <h1>{game.level.title}</h1>
  </header>
  <Countdown seconds={game.seconds_left()} total={game.level.seconds} ending="The seals are here"/>
  <Guests game={game}/>
  <Goals game={game}/>
}

// `ending` takes the clock's place once the play is over.
view Countdown(seconds: Int, total: Int, ending: Str) {
  live is_over = play.phase == :over

  <div class="countdown" class.late={seconds <= 10 and not @is_over}>
    <p role="timer">
      if @is_over { {ending} } else { "Seals arrive in " <b>"{seconds} s"</b> }
    </p>
    <div class="track"><div style.width="{100 * seconds / total}%"></div></div>
  </div>
}

view Guests(game: Game) {
  // The size of the plate that each seal would choose.
  live sizes = game.places().map(place => place.map(at => game.sea.plates[at].kilos()))
  live unplaced = if game.stage == :arrived { "left swimming" } else { "no place yet" }

  <ol class="guests" aria-label="Seals, in the order that they choose">
    for turn, seal in game.party.seals key turn {
      <li class.placed={@sizes[turn] is not none}>
        <Portrait seal={seal}/>
        <span class="name">{seal.title}</span>
        <span class="weight">"{seal.kilos} kg"</span>
        <span class="place">
          if @sizes[turn] is some(kilos) { "{kilos} kg pancake" } else { {@unplaced} }
        </span>
      </li>
    }
  </ol>
}

view Portrait(seal: Seal) {
  <svg class="portrait" viewBox="-24 7 48 48" aria-hidden="true">
    <g transform="rotate(90)" stroke-linecap="round">
      for at, part in seal_art.parts_of(seal) key at {
        if part.width == 0.0 {
          <path d={part.path} fill={part.color}/>
        } else {
          <path d={part.path} fill="none" stroke={part.color} stroke-width={part.width}/>
        }
      }
    </g>
  </svg>
}

view Goals(game: Game) {
  live stars = game.stars()
  live least = game.least_roundness().map(percent)

  <ul class="goals" aria-label="Stars">
    <Goal is_won={@stars.all_rest}>"A place for every seal"</Goal>
    <Goal is_won={@stars.is_round}>
      "Every place {percent(fine_roundness)}% round"
      if @least is some(least) { <small>" (least {least}%)"</small> }
    </Goal>
    <Goal is_won={@stars.is_early}>"{seconds_to_spare} seconds to spare"</Goal>
  </ul>
}

view Goal(is_won: Bool, children: view()) {
  <li class.won={is_won}>
    <span class="star" role="img" aria-label={if is_won { "Won" } else { "Not won" }}>
      <Icon name={icons.star}/>
    </span>
    <span>children()</span>
  </li>
}

// It rounds down, so a plate never seems to reach a goal that it has just missed.
fn percent(share: F64) -> Int { (100.0 * share).floor().to_int_clamped(0, 100) }
