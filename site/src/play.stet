// The game that's on the page, and the player's hold on it.
import ./rules/game { Game }
import ./rules/levels { Level }
import ./rules/sea { Event, tick_seconds }

// Several things may hold the swell up at once, and it only falls when the last lets go.
pub type Hold = key(name: Text) | pointer(id: Int)

pub var game = Game(:first_ice)
var holds = List<Hold>()

// It changes whenever the game is replaced by a new one.
pub var attempt = 0

// The seconds that have passed since the game's last tick.
pub var lag = 0.0

pub live is_running = @game.stage == :approaching
pub live is_raised = @is_running and not @holds.is_empty()

pub fn open(level: Level) {
  @game = Game(level)
  @holds.clear()
  @attempt += 1
}

pub fn begin() { @game.begin() }

pub fn call_in() { @game.call_in() }

pub fn is_held_by(hold: Hold) -> Bool { @holds.has(hold) }

pub fn press(hold: Hold) {
  if @is_running and not @holds.has(hold) { @holds.push(hold) }
}

pub fn press_pointer(event: PointerEvent) {
  if event.button == 0 { press(:pointer(event.id)) }
}

pub fn release(hold: Hold) { @holds.retain(other => other != hold) }

// The game moves in ticks of one length, so it plays the same on every screen.
pub fn advance(seconds: F64) -> List<Event> {
  var events = List<Event>()
  @lag += seconds
  while @lag >= tick_seconds {
    events.append(@game.tick(@is_raised))
    @lag -= tick_seconds
  }

  events
}

// A key that's let go in another window is never reported.
task let_go_on_leaving {
  loop {
    await Window.wait_for(["blur"])
    @holds.clear()
  }
}
