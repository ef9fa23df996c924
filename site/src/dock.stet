// The controls along the bottom, which change with the phase of the game.
import browser
import icons { Icon }
import ./hold { hold_swell_on }
import ./play
import ./rules/almanac { last_season }
import ./rules/game { Game }
import ./rules/levels { Level }
import ./rules/season { Season }
import ./taps { Taps }
import ./words

// A player who's still tapping as the seals arrive mustn't press a button that they haven't seen.
const seconds_before_verdict = 2.5

pub view Dock() {
  <footer>
    match play.phase {
      :waiting => match play.session {
        :level(game) => <Briefing level={game.level}/>
        :season(_) => <SeasonBriefing/>
      }
      :playing => <Helm/>
      :over => if play.session.seconds_over() >= seconds_before_verdict {
        match play.session {
          :level(game) => <Verdict game={game}/>
          :season(season) => <SeasonResult season={season}/>
        }
      }
    }
  </footer>
}

view Briefing(level: Level) {
  <section class="notice">
    <p>{words.briefing(level)}</p>
    <BeginButton/>
  </section>
}

view SeasonBriefing() {
  <section class="notice season">
    <p>{words.season_briefing}</p>
    <form novalidate on.submit={play.begin()}>
      <label>
        "Season number"
        <input
          inputmode="numeric"
          autocomplete="off"
          aria-invalid={play.is_number_refused}
          value={play.typed_number}
          on.input={play.retype_number(value)}
        />
      </label>
      <BeginButton/>
    </form>
    if play.is_number_refused {
      <small class="refusal" role="alert">"Type a whole number from 1 to {last_season}."</small>
    } else if play.best.value is some(best) {
      <small class="best">"Best score: {best.points}, in season {best.season}"</small>
    } else {
      <small class="best">"No best score yet"</small>
    }
  </section>
}

// A button only clicks when Space comes up, but someone who holds it expects a swell at once.
view BeginButton() {
  <button
    type="button"
    class="primary"
    autofocus
    on.click={play.begin()}
    on.keydown.space={if not event.repeat { play.begin() }}
  >
    "Begin"
  </button>
}

view Helm() {
  live can_call = play.session.has_room_for_all()
  live party_number = play.session.party_number()
  var latest = play.session.advice()

  // Advice can change at every tick, which would be too fast to read. But it has to keep up with
  // the button that calls the seals in, and with who's coming.
  task renew_hint {
    restart on @can_call, @party_number

    loop {
      @latest = play.session.advice()
      await sleep(400ms)
    }
  }

  // Nor may it ask for a snap once the plate that it meant has gone.
  live hint = words.hint(if @latest == :snap { play.session.advice() } else { @latest })

  <p class="hint" role="status">{@hint}</p>
  <div class="buttons">
    <SwellButton/>
    <CallButton disabled={not @can_call}/>
  </div>
}

view CallButton(...button) {
  var taps = Taps()

  // A season goes on, and this button may now be disabled, so the swell's gets the focus back.
  fn call_in() {
    play.call_in()
    if play.phase == :playing { Window.focus("swell") }
  }

  fn land(event: PointerEvent) {
    @taps.land(event)

    // Or a tap would take the focus from the swell's button, after the finger has lifted.
    if event.touch { event.prevent_default() }
  }

  <button
    class="call"
    on.pointerdown={land(event)}
    on.pointerup={if @taps.lift(event, is_swell_held: play.is_raised) { call_in() }}
    on.click={if @taps.is_new_tap(event) { call_in() }}
    ...
  >
    <Icon name={icons.megaphone}/>"Call them in"
  </button>
}

view SwellButton() {
  live swell = play.session.sea().swell

  <button
    id="swell"
    class="swell"
    autofocus
    aria-label="Hold for swell"
    aria-pressed={play.is_raised}
    on.mount={hold_swell_on(element)}
    on.keydown.enter={play.press(:key("Enter"))}
  >
    <span class="tide" style.width="{(100.0 * @swell.height).round()}%"></span>
    <b>"Hold for swell"</b>
    <small>
      if @swell.is_calm() {
        "Calm: ice grows and joins"
      } else {
        "Swell: corners chip, wide plates snap"
      }
    </small>
  </button>
}

view Verdict(game: Game) {
  live stars = game.stars().count()
  live level = game.level

  <section class="notice">
    <div role="status">
      <h2>{words.verdict(game)}</h2>
      <StarRow count={@stars}/>
    </div>
    <div class="buttons">
      if @stars > 0 and @level.next() is some(next) {
        <button on.click={play.open(@level)}>"Play again"</button>
        <button class="primary" autofocus on.click={play.open(next)}>"Next level"</button>
      } else {
        <button on.click={play.show(:levels)}>"All levels"</button>
        <button class="primary" autofocus on.click={play.open(@level)}>"Play again"</button>
      }
    </div>
  </section>
}

view SeasonResult(season: Season) {
  <section class="notice season">
    <div role="status">
      <h2>"You scored {season.score()}"</h2>
      <p>"The season ended at party {season.party_number}."</p>
    </div>
    <ul class="losses" aria-label="Seals lost" tabindex="0">
      for at, guest in season.colony.guests key at {
        if guest.fate is :lost(loss) {
          <li><b>"{guest.seal.title}, party {guest.party}:"</b> " {words.loss(loss)}"</li>
        }
      }
    </ul>
    <div class="buttons">
      <button on.click={play.start_over()}>"Same season"</button>
      <button class="primary" autofocus on.click={play.open_new_season()}>"New season"</button>
    </div>
  </section>
}

pub view StarRow(count: Int) {
  <span class="stars" role="img" aria-label="{count} of 3 stars">
    for star in 0..3 {
      <span class.won={star < count}><Icon name={icons.star}/></span>
    }
  </span>
}
