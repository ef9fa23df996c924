// The game that's on the page, and the player's hold on it.
import storage
import ./rules/game { Game }
import ./rules/levels { Level }
import ./rules/progress { Progress }
import ./rules/sea { Event, tick_seconds }
import ./rules/session { Session }
import ./sound

// Several things may hold the swell up at once, and it only falls when the last lets go.
pub type Hold = key(name: Text) | pointer(id: Int)

// A dialog, which stops the game while it's open.
pub type Overlay = pause | levels | help

pub live progress = storage.slot("progress", Progress {})
pub var session = Session.level(Game.showcase())
pub var overlay: Overlay? = none
var holds = List<Hold>()

// How many times a level has been opened.
pub var attempt = 0

// The seconds that have passed since the game's last tick.
pub var lag = 0.0

pub live is_title = @attempt == 0
pub live phase = @session.phase()
live is_running = @phase == :playing and @overlay is none
pub live is_raised = @is_running and not @holds.is_empty()

pub fn open(level: Level) { start(:level(Game(level))) }

pub fn start_over() {
  if @session is :level(game) { open(game.level) }
}

fn start(take fresh: Session) {
  sound.wake()
  @session = fresh
  @overlay = none
  @holds.clear()
  @attempt += 1
}

pub fn begin() { @session.begin() }

pub fn call_in() {
  if not @is_running { return }
  @session.call_in()
  greet_arrivals()
}

fn greet_arrivals() {
  :level(game) = @session else return
  if game.stage != :arrived { return }
  sound.play_arrival(game.places().count(place => place is not none))
  (level, stars) = (game.level, game.stars().count())
  @progress.change(saved => saved.record(level, stars))
}

// A dialog takes the keys and the pointer, so their release might never be heard.
pub fn show(wanted: Overlay) {
  @overlay = wanted
  @holds.clear()
}

pub fn pause() {
  if @is_running { show(:pause) }
}

pub fn resume() { @overlay = none }

pub fn is_held_by(hold: Hold) -> Bool { @holds.has(hold) }

pub fn press(hold: Hold) {
  if @is_running and not @holds.has(hold) { @holds.push(hold) }
}

// A press on the sea also begins a level that's waiting.
pub fn press_pointer(event: PointerEvent) {
  if event.button != 0 { return }
  begin()
  press(:pointer(event.id))
}

pub fn release(hold: Hold) { @holds.retain(other => other != hold) }

// The game moves in ticks of one length, so it plays the same on every screen.
pub fn advance(seconds: F64) -> List<Event> {
  var events = List<Event>()
  if @overlay is not none { return events }

  was_running = @is_running
  @lag += seconds
  while @lag >= tick_seconds {
    events.append(@session.tick(@is_raised))
    @lag -= tick_seconds
  }

  for event in events { sound.play(event) }

  swell = @session.sea().swell
  sound.play_surf(0.06 + swell.height * (0.7 + 0.24 * swell.phase.cos()))
  if was_running { greet_arrivals() }
  events
}

// A key that's let go in another window is never reported.
task pause_on_leaving {
  loop {
    await Window.wait_for(["blur"])
    pause()
    @holds.clear()
  }
}
