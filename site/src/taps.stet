// What counts as one tap on "Call them in". In a season, a tap that counted twice would call in two
// parties.
//
// A browser makes no click from a touch that shared the screen with another, as it does when a
// thumb is holding the swell. So:
// - A finger taps as it lifts from the button. While the swell is held, it may lift anywhere.
// - Two fingers on the button make one tap, when the one that landed last lifts.
// - A mouse or a key taps by its click, but the click that follows a finger's tap doesn't count.

pub type Taps { last_to_land: Int? = none, was_lift_a_tap: Bool = false }

pub fn Taps.new() -> Taps { Taps {} }

pub fn Taps.land(edit self, event: PointerEvent) { @last_to_land = event.id }

// Returns whether it's a tap.
pub fn Taps.lift(edit self, event: PointerEvent, is_swell_held: Bool) -> Bool {
  is_on_button = 0.0 <= event.x <= event.width and 0.0 <= event.y <= event.height
  @was_lift_a_tap = event.touch and event.id == @last_to_land and (is_on_button or is_swell_held)
  @was_lift_a_tap
}

pub fn Taps.is_new_tap(self, click: PointerEvent) -> Bool {
  // Enter and Space make a click with a count of 0. Nothing lifted for it, so it always counts.
  is_from_a_key = click.click_count == 0
  is_from_a_key or not @was_lift_a_tap
}
