// The game that's on the page, and the player's hold on it.
import storage
import ./rules/almanac { SeasonNumber, last_season, parse_number }
import ./rules/best { Score, better }
import ./rules/game { Game }
import ./rules/levels { Level }
import ./rules/progress { Progress }
import ./rules/sea { Event, tick_seconds }
import ./rules/season { Season }
import ./rules/session { Session }
import ./sound

// Several things may hold the swell up at once, and it only falls when the last lets go.
pub type Hold = key(name: Text) | pointer(id: Int)

// A dialog, which stops the game while it's open.
pub type Overlay = pause | levels | help

pub live progress = storage.slot("progress", Progress {})
pub live best = storage.slot<Score?>("best_season", none)
pub var session = Session.level(Game.showcase())
pub var overlay: Overlay? = none
var holds = List<Hold>()

// How many times a level or a season has been opened.
pub var attempt = 0

// What's in the briefing's field. The season has the last number there that wasn't refused.
pub var typed_number = ""
pub live is_number_refused = @session is :season(_) and parse_number(@typed_number) is none

// How many of a season's seals have had their chime.
var chimed_for = 0

// The seconds that have passed since the game's last tick.
pub var lag = 0.0

pub live is_title = @attempt == 0
pub live phase = @session.phase()
live is_running = @phase == :playing and @overlay is none
pub live is_raised = @is_running and not @holds.is_empty()

pub fn open(level: Level) { start(:level(Game(level))) }

fn open_season(number: SeasonNumber) {
  start(:season(Season(number)))
  @typed_number = "{number}"
  @chimed_for = 0
}

// It's never the season that's already open.
pub fn open_new_season() {
  var number = 1 + Random.below(last_season)
  if @session is :season(season) and season.number == number { number = number % last_season + 1 }
  open_season(number)
}

pub fn retype_number(text: Str) {
  if @phase != :waiting { return }
  @typed_number = text
  if parse_number(text) is some(number) { @session = :season(Season(number)) }
}

pub fn start_over() {
  match @session {
    :level(game) => open(game.level)
    :season(season) => open_season(season.number)
  }
}

fn start(take fresh: Session) {
  sound.wake()
  @session = fresh
  @overlay = none
  @holds.clear()
  @attempt += 1
}

pub fn begin() {
  if not @is_number_refused { @session.begin() }
}

pub fn call_in() {
  if not @is_running { return }
  @session.call_in()
  chime_for_arrivals()
  save_result_if_over()
}

// There's a note for each seal that has just arrived and found a place.
fn chime_for_arrivals() {
  match @session {
    :level(game) => if game.phase == :over {
      sound.play_arrival(game.places().count(place => place is not none))
    }
    :season(season) => {
      newcomers = season.colony.guests[@chimed_for..]
      sound.play_arrival(newcomers.count(guest => guest.fate is :resting(_)))
      @chimed_for = season.colony.guests.size
    }
  }
}

// The browser keeps a level's stars or a season's score, if it's the best so far.
fn save_result_if_over() {
  if @phase != :over { return }
  match @session {
    :level(game) => {
      (level, stars) = (game.level, game.stars().count())
      @progress.change(saved => saved.record(level, stars))
    }
    :season(season) => {
      latest = Score { points: season.score(), season: season.number }
      @best.change(saved => saved = better(saved, latest))
    }
  }
}

// A dialog takes the keys and the pointer, so their release might never be heard.
pub fn show(wanted: Overlay) {
  @overlay = wanted
  @holds.clear()
}

pub fn pause() {
  if @is_running { show(:pause) }
}

pub fn resume() { @overlay = none }

pub fn is_held_by(hold: Hold) -> Bool { @holds.has(hold) }

pub fn press(hold: Hold) {
  if @is_running and not @holds.has(hold) { @holds.push(hold) }
}

pub fn release(hold: Hold) { @holds.retain(other => other != hold) }

// The game moves in ticks of one length, so it plays the same on every screen.
pub fn advance(seconds: F64) -> List<Event> {
  var events = List<Event>()
  if @overlay is not none { return events }

  // A season's sea stands still until it begins.
  if @session is :season(_) and @phase == :waiting {
    @lag = 0.0
    return events
  }

  was_running = @is_running
  @lag += seconds
  while @lag >= tick_seconds {
    events.append(@session.tick(@is_raised))
    @lag -= tick_seconds
  }

  for event in events { sound.play(event) }

  swell = @session.sea().swell
  sound.play_surf(0.06 + swell.height * (0.7 + 0.24 * swell.phase.cos()))
  if was_running {
    chime_for_arrivals()
    save_result_if_over()
  }

  events
}

// A key that's let go in another window is never reported.
task pause_on_leaving {
  loop {
    await Window.wait_for(["blur"])
    pause()
    @holds.clear()
  }
}
