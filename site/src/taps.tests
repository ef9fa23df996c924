fn finger(id: Int, x: F64 = 20.0) -> PointerEvent {
  PointerEvent { id, x, y: 20.0, width: 150.0, height: 50.0, touch: true }
}

const mouse = PointerEvent { ..finger(9), touch: false }
const click = PointerEvent { click_count: 1 }
const key_click = PointerEvent { click_count: 0 }

test "a finger taps as it lifts, and the click that follows doesn't count, though a key's does" {
  var taps = Taps()
  taps.land(finger(1))
  expect taps.lift(finger(1), is_swell_held: false)
  expect not taps.is_new_tap(click) and taps.is_new_tap(key_click)
}

test "a mouse taps by its click alone, even after a finger's tap that made no click" {
  var taps = Taps()
  taps.land(finger(1))
  expect taps.lift(finger(1), is_swell_held: true)
  taps.land(mouse)
  expect not taps.lift(mouse, is_swell_held: true) and taps.is_new_tap(click)
}

test "two fingers make one tap, as the one that landed last lifts" {
  var taps = Taps()
  taps.land(finger(1))
  taps.land(finger(2))
  for id in each([1, 2], [2, 1]) {
    expect taps.lift(finger(id), is_swell_held: false) == (id == 2)
  }
}

test "a finger that has slid off the button only taps while the swell is held" {
  var taps = Taps()
  is_swell_held = each(false, true)
  taps.land(finger(1))
  expect taps.lift(finger(1, x: 151.0), is_swell_held) == is_swell_held
}
