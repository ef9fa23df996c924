// The toolbar's shortcuts, and the dialogs that it opens.
import icons { Icon }
import widgets/dialog
import widgets/shortcuts { Command }
import widgets/tooltips
import ./dock { StarRow }
import ./play
import ./rules/levels { Level }
import ./rules/plate { pancake_roundness }
import ./rules/thin_ice { safe_roundness, safe_tenths }
import ./sound

pub type Action = call_in | pause | restart | mute | levels | help

var listener = shortcuts.Listener()

const commands: List<Command<Action>> = [
  Command { id: :call_in, label: "Call the seals in", keys: "c" },
  Command { id: :pause, label: "Pause or resume", keys: "p" },
  Command { id: :restart, label: "Start over", keys: "r" },
  Command { id: :mute, label: "Sound on or off", keys: "m" },
  Command { id: :levels, label: "Levels", keys: "l" },
  Command { id: :help, label: "How to play", keys: "?" },
]

pub fn press_key(event: KeyEvent) {
  if event.repeat { return }
  if @listener.press(event, commands) is some(id) { run(id) }
}

pub fn run(id: Action) {
  match id {
    :call_in => play.call_in()
    :pause => if play.overlay == :pause { play.resume() } else { play.pause() }
    :restart => if not play.is_title { play.start_over() }
    :mute => sound.toggle()
    :levels => play.show(:levels)
    :help => play.show(:help)
  }
}

pub view Toolbar() {
  <nav aria-label="Game">
    if play.phase == :playing {
      <Tool label="Pause" keys="P" on.click={run(:pause)}><Icon name={icons.pause}/></Tool>
    }
    if not play.is_title {
      <Tool label="Start over" keys="R" on.click={run(:restart)}>
        <Icon name={icons.rotate_ccw}/>
      </Tool>
    }
    <Tool
      label={if sound.is_muted.value { "Unmute" } else { "Mute" }}
      keys="M"
      on.click={run(:mute)}
    >
      <Icon name={if sound.is_muted.value { icons.volume_x } else { icons.volume_2 }}/>
    </Tool>
    <Tool label="Levels" keys="L" on.click={run(:levels)}><Icon name={icons.layout_grid}/></Tool>
    <Tool label="Help" keys="?" on.click={run(:help)}>
      <Icon name={icons.circle_question_mark}/>
    </Tool>
    <tooltips.Tooltips/>
  </nav>
}

view Tool(label: Str, keys: Str, children: view(), ...button) {
  <button class="ghost icon" aria-label={label} data-tip={label} data-tip-keys={keys} ...>
    children()
  </button>
}

pub view Dialogs() {
  match play.overlay {
    none => {}
    some(:pause) => <Pause/>
    some(:levels) => <Levels/>
    some(:help) => <Help/>
  }
}

// No key leaves a dialog, so the one that resumes has to be heard in here. Space may still be down
// from holding the swell, and its repeats mustn't press a button.
fn press_key_in_dialog(event: KeyEvent) {
  if event.key == " " and event.repeat { event.prevent_default() }
  if play.overlay != :pause or event.repeat { return }
  if @listener.press(event, commands.filter(it => it.id == :pause)) is some(id) { run(id) }
}

view Menu(children: view(), ...dialog) {
  <dialog.Dialog on.close={play.resume()} on.keydown={press_key_in_dialog(event)} ...>
    children()
  </dialog.Dialog>
}

view Pause() {
  <Menu class="pause" aria-label="Paused">
    <h2>"Paused"</h2>
    <p>"The seals will wait."</p>
    <button class="primary" autofocus on.click={play.resume()}>"Resume"</button>
  </Menu>
}

view Levels() {
  <Menu aria-label="Choose a level">
    <h2>"Choose a level"</h2>
    <p class="season">
      <button on.click={play.open_new_season()}>"Season"</button>
      <span>"Party after party on one sea, for a score."</span>
    </p>
    <ol class="levels">
      for level in Level.all {
        <li>
          <button autofocus={level == :first_ice} on.click={play.open(level)}>
            <span>"{level.number()}. {level.title}"</span>
            <StarRow count={play.progress.value.best(level)}/>
          </button>
        </li>
      }
    </ol>
    <footer><button on.click={play.resume()}>"Close"</button></footer>
  </Menu>
}

view Help() {
  <Menu aria-label="How to play">
    <h2 tabindex="-1" autofocus>"How to play"</h2>
    <ul class="help">
      <li>
        <b>"Hold Space, the button or the sea itself"</b>
        " to raise the swell. Plates lose corners where they collide, and their rims rise."
      </li>
      <li>
        <b>"Let go"</b>
        " for calm. Plates grow, and freeze together where they touch. A snowflake warns of each join."
      </li>
      <li>
        <b>"The longer you hold, the higher the waves."</b>
        " A plate that's too wide for them shows a red crack, and snaps on a crest unless you let go."
      </li>
      <li>
        <b>"Only white pancakes bear a seal."</b>
        " One needs a full rim, and has to be {(100.0 * pancake_roundness).to_fixed(0)}% round. "
        "A plate's number is the kilos that it bears as a pancake."
      </li>
      <li>
        <b>"The heaviest seal chooses first,"</b>
        " and each takes the smallest free pancake that bears it. Gold rings show their choices."
      </li>
      <li>
        <b>"In a season, a resting seal is on thin ice"</b>
        " while its plate is under {(100.0 * safe_roundness).to_fixed(0)}% round, "
        "or bears less than {(F64(safe_tenths) / 10.0).to_fixed(1)} times its weight. "
        "Its tag turns amber (!) if it has a spare, which is a free pancake with a dashed ring, "
        "and red (!!) if no pancake is left over for it."
      </li>
    </ul>
    <shortcuts.Sheet class="wide-only" commands={commands}/>
    <footer><button class="primary" on.click={play.resume()}>"Close"</button></footer>
  </Menu>
}
