// Holding the swell with a mouse or a finger, which works on its button and on the sea alike.
import browser
import ./play

// Call it as the element is mounted. Markup can't give two kinds of element the same handlers.
pub fn hold_swell_on(element: HTMLElement) {
  element.on_pointerdown(event => {
    if event.button != 0 { return }

    // The pointer may be let go anywhere, and the element still has to hear of it. An event that a
    // script made up has no pointer to follow.
    if event.is_trusted { element.set_pointer_capture(event.pointer_id) }

    // A press on the sea also begins a game that's waiting.
    play.begin()
    play.press(:pointer(event.pointer_id))
  })

  element.on_pointerup(event => play.release(:pointer(event.pointer_id)))
  element.on_pointercancel(event => play.release(:pointer(event.pointer_id)))

  // Or a long touch would open the browser's menu.
  element.on_contextmenu(event => event.prevent_default())
}
