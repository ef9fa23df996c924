// A Pan of Ice: raise and calm a swell, so that young ice becomes pancakes for a party of seals.
import ./dock { Dock }
import ./menus { Dialogs, Toolbar }
import ./panel { Panel }
import ./picture { Picture }
import ./play
import ./title { Title }

view Page() {
  <main
    class="dark"
    class.title={play.is_title}
    on.keydown={press_key(event)}
    on.keyup={release_key(event)}
  >
    <Picture/>
    <div id="pool"></div>
    if play.is_title {
      <Title on.help={menus.run(:help)}/>
    } else {
      <Panel/>
      <Dock key={play.attempt}/>
    }
    <Toolbar/>
    <Dialogs/>
  </main>
}

// While Space holds the swell, it mustn't also press whichever button has the focus. Nor may its
// repeats, since that button may have appeared after Space went down.
fn press_key(event: KeyEvent) {
  if event.key != " " { return menus.press_key(event) }
  if event.target_is_self and not event.repeat { play.begin() }
  play.press(:key(" "))
  if event.repeat or play.is_held_by(:key(" ")) { event.prevent_default() }
}

fn release_key(event: KeyEvent) {
  if play.is_held_by(:key(event.key)) { event.prevent_default() }
  play.release(:key(event.key))
}
