// The controls along the bottom, which change with the stage of the game.
import icons { Icon }
import ./play
import ./rules/game { Game }
import ./rules/levels { Level }
import ./words

// A player who's still tapping as the seals arrive mustn't press a button that they haven't seen.
const seconds_before_verdict = 2.5

pub view Dock() {
  <footer>
    match play.phase {
      :waiting => match play.session {
        :level(game) => <Briefing level={game.level}/>
        :season(_) => {}
      }
      :playing => <Helm/>
      :over => if play.session.seconds_over() >= seconds_before_verdict {
        match play.session {
          :level(game) => <Verdict game={game}/>
          :season(_) => {}
        }
      }
    }
  </footer>
}

view Briefing(level: Level) {
  <section class="notice">
    <p>{words.briefing(level)}</p>

    // A button only clicks when Space comes up, but someone who holds it expects a swell at once.
    <button
      class="primary"
      autofocus
      on.click={play.begin()}
      on.keydown.space={if not event.repeat { play.begin() }}
    >
      "Begin"
    </button>
  </section>
}

view Helm() {
  live can_call = play.session.has_room_for_all()
  var hint = words.hint(play.session.advice())

  // Advice can change at every tick, which would be too fast to read. But it has to keep up with
  // the button that calls the seals in.
  task renew_hint {
    restart on @can_call

    loop {
      @hint = words.hint(play.session.advice())
      await sleep(400ms)
    }
  }

  <p class="hint" role="status">{@hint}</p>
  <div class="buttons">
    <SwellButton/>

    // A browser makes no click from a tap while another finger is down.
    <button
      class="call"
      disabled={not @can_call}
      on.click={play.call_in()}
      on.pointerup={if event.touch and play.is_raised { play.call_in() }}
    >
      <Icon name={icons.megaphone}/>"Call them in"
    </button>
  </div>
}

view SwellButton() {
  live swell = play.session.sea().swell

  <button
    class="swell"
    autofocus
    aria-label="Hold for swell"
    aria-pressed={play.is_raised}
    on.pointerdown={play.press_pointer(event)}
    on.pointermove={}
    on.pointerup={play.release(:pointer(event.id))}
    on.pointercancel={play.release(:pointer(event.id))}
    on.keydown.enter={play.press(:key("Enter"))}
    on.contextmenu.prevent={}
  >
    <span class="tide" style.width="{(100.0 * @swell.height).round()}%"></span>
    <b>"Hold for swell"</b>
    <small>
      if @swell.is_calm() {
        "Calm: ice grows and joins"
      } else {
        "Swell: corners chip, wide plates snap"
      }
    </small>
  </button>
}

view Verdict(game: Game) {
  live stars = game.stars().count()
  live level = game.level

  <section class="notice">
    <div role="status">
      <h2>{words.verdict(game)}</h2>
      <StarRow count={@stars}/>
    </div>
    <div class="buttons">
      if @stars > 0 and @level.next() is some(next) {
        <button on.click={play.open(@level)}>"Play again"</button>
        <button class="primary" autofocus on.click={play.open(next)}>"Next level"</button>
      } else {
        <button on.click={play.show(:levels)}>"All levels"</button>
        <button class="primary" autofocus on.click={play.open(@level)}>"Play again"</button>
      }
    </div>
  </section>
}

pub view StarRow(count: Int) {
  <span class="stars" role="img" aria-label="{count} of 3 stars">
    for star in 0..3 {
      <span class.won={star < count}><Icon name={icons.star}/></span>
    }
  </span>
}
