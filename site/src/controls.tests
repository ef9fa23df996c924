// Holding the swell and calling the seals in, by key, mouse and finger.
import test_tabs { BrowserTab, becomes_true, css, wait }
import ./visits { first_level, is_raised, swell_button, visit }

with test_tabs

test "holding Space or the sea at the briefing begins the level and raises the swell" {
  set_time_limit(120s)

  tab = visit()
  tab.click("Play")
  match each("space", "sea", "space, with the focus lost") {
    "space" => tab.key_down("space")
    "sea" => tab.finger_down(css("canvas"), 600.0, 200.0)
    else => {
      tab.click(css("h1"))
      tab.key_down("space")
    }
  }

  expect is_raised(tab)
}

test "the swell stays up until the last thing that holds it lets go" {
  tab = first_level()
  tab.point_at(swell_button, 20.0, 20.0)
  tab.pointer_down()
  expect is_raised(tab)
  tab.key_down("space")
  tab.point_at(css("h1"), 5.0, 5.0)
  tab.pointer_up()
  expect is_raised(tab)
  tab.key_up("space")
  expect not is_raised(tab)
}

test "the sea itself can be held, and a touch that's canceled lets go" {
  tab = first_level()
  tab.finger_down(css("canvas"), 600.0, 200.0)
  expect is_raised(tab)
  tab.cancel_touch()
  expect not is_raised(tab)
}

test "a mouse that holds the sea lets go of the swell, even if it's released over the panel" {
  tab = first_level()
  tab.point_at(css("canvas"), 600.0, 200.0)
  tab.pointer_down()
  tab.point_at(css("h1"), 5.0, 5.0)
  expect is_raised(tab)
  tab.pointer_up()
  expect not is_raised(tab)
}

test "a tap calls the seals in, whatever is holding the swell" {
  set_time_limit(180s)

  tab = first_level()
  match each("a finger on the button", "a finger on the sea", "space") {
    "a finger on the button" => tab.finger_down(swell_button, 20.0, 20.0)
    "a finger on the sea" => tab.finger_down(css("canvas"), 600.0, 200.0)
    else => tab.key_down("space")
  }

  expect becomes_true(20s, () => tab.is_enabled("Call them in"))
  tab.finger_down("Call them in", 20.0, 20.0, finger: 2)
  tab.finger_up(finger: 2)
  expect tab.is_visible("The seals are here")
}

// First Ice on a phone, with a finger holding the swell, and "Call them in" gold.
fn held_until_gold(target: Str) -> BrowserTab {
  tab = first_level()
  tab.resize(390, 844)
  tab.finger_down(target, 20.0, if target == swell_button { 20.0 } else { 400.0 })
  expect becomes_true(20s, () => tab.is_enabled("Call them in"))
  tab
}

test "a second finger's tap calls the seals in, though the first finger lifts before it" {
  set_time_limit(180s)

  tab = held_until_gold(each(swell_button, css("canvas")))
  tab.finger_down("Call them in", 20.0, 20.0, finger: 2)
  tab.finger_up()
  wait(50ms)
  tab.finger_up(finger: 2)
  expect tab.is_visible("The seals are here")
}

test "a lone finger that slides far off the gold button calls nobody, but its tap does" {
  set_time_limit(120s)

  tab = held_until_gold(swell_button)
  tab.finger_up()
  tab.finger_down("Call them in", 20.0, 20.0)
  tab.finger_move("Call them in", -100.0, -300.0)
  tab.finger_up()
  expect not tab.is_visible("The seals are here")
  tab.tap("Call them in")
  expect tab.is_visible("The seals are here")
}

test "Enter holds the swell button, but the other mouse button doesn't" {
  tab = first_level()
  tab.key_down("enter")
  expect is_raised(tab)
  tab.key_up("enter")
  tab.right_click(swell_button)
  expect not is_raised(tab)
}

test "Space that's still held when the seals arrive doesn't skip the result" {
  tab = first_level()
  tab.key_down("space")
  expect becomes_true(20s, () => tab.is_enabled("Call them in"))
  tab.click("Call them in")
  wait(3s)
  tab.key_repeat("space")
  tab.key_up("space")
  expect tab.is_visible("Every seal is resting")
}

test "Space that goes down just after the seals arrive doesn't skip the result" {
  set_time_limit(120s)

  tab = first_level()
  tab.key_down("space")
  expect becomes_true(20s, () => tab.is_enabled("Call them in"))
  tab.key_up("space")
  tab.press("c")
  tab.key_down("space")
  wait(3s)
  tab.key_repeat("space")
  tab.key_up("space")
  expect tab.is_visible("Every seal is resting")
}
