// A Pan of Ice: raise and calm a swell, so that young ice becomes pancakes for a party of seals.
import ./picture { Picture }
import ./play

view Page() {
  <main class="dark" on.keydown={press_key(event)} on.keyup={release_key(event)}>
    <Picture/>
    <h1>"A Pan of Ice"</h1>
    <div id="pool"></div>
    <button on.click={play.begin()}>"Begin"</button>
  </main>
}

fn press_key(event: KeyEvent) {
  if event.key != " " { return }
  play.press(:key(" "))
  if play.is_held_by(:key(" ")) { event.prevent_default() }
}

fn release_key(event: KeyEvent) {
  if play.is_held_by(:key(event.key)) { event.prevent_default() }
  play.release(:key(event.key))
}
