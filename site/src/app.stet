// A Pan of Ice: raise and calm a swell, so that young ice becomes pancakes for a party of seals.
import ./dock { Dock }
import ./panel { Panel }
import ./picture { Picture }
import ./play

view Page() {
  <main class="dark" on.keydown={press_key(event)} on.keyup={release_key(event)}>
    <Picture/>
    <Panel/>
    <div id="pool"></div>
    <Dock/>
  </main>
}

fn press_key(event: KeyEvent) {
  if event.key != " " { return }
  play.press(:key(" "))
  if play.is_held_by(:key(" ")) { event.prevent_default() }
}

fn release_key(event: KeyEvent) {
  if play.is_held_by(:key(event.key)) { event.prevent_default() }
  play.release(:key(event.key))
}
