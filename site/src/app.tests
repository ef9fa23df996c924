import test_tabs { BrowserTab, becomes_true, css, role, wait }
import ./rules/advice { level_advice }
import ./rules/game { Game }
import ./visits {
  begin_level, expect_controls_fit, expect_readable, first_level, follow_the_hint, hint_of,
  is_raised, open_level, seconds_left, swell_button, visit, win,
}

with test_tabs

test "a level shows its party, and its clock waits for Begin" {
  tab = visit()
  tab.click("Play")
  wait(3s)
  expect tab.texts(css(".name")) == List.filled(5, "Pup")
    and tab.texts(css(".weight"))[0] == "30 kg"
  expect tab.texts(css(".place")) == List.filled(5, "no place yet") and seconds_left(tab) == 60
  tab.press("space")
  wait(10.5s)
  expect seconds_left(tab) == 50
}

test "holding Space wins the first level, and the next one opens" {
  tab = first_level()
  expect tab.is_disabled("Call them in") and tab.is_visible("Calm: ice grows and joins")
  tab.key_down("space")
  expect becomes_true(20s, () => tab.is_enabled("Call them in"))
  expect tab.is_visible("Swell: corners chip, wide plates snap") and tab.count(css(".placed")) == 5
  tab.key_up("space")
  tab.click("Call them in")
  wait(3s)
  expect tab.is_visible("Every seal is resting") and tab.is_visible(role(:img, "2 of 3 stars"))
  expect tab.texts(css(".goals .won")) == ["A place for every seal", "20 seconds to spare"]
  tab.click("Next level")
  expect tab.texts(css("h1")) == ["Mothers"]
  expect tab.texts(css(".weight")) == ["90 kg", "90 kg", "90 kg", "30 kg", "30 kg", "30 kg"]
}

test "a party that's called in as the clock shows 20 earns the third star, and at 19 it doesn't" {
  set_time_limit(120s)

  (time, clock, is_early) = each((40.75s, 20, true), (41.25s, 19, false))
  tab = first_level()
  tab.key_down("space")
  wait(time)
  expect seconds_left(tab) == clock
  tab.press("c")
  wait(3s)
  won = tab.texts(css(".goals .won"))
  expect won.has("A place for every seal") and won.has("20 seconds to spare") == is_early
  expect tab.stored(:local, "progress") == `{"stars":{"first_ice":` + "{won.size}}}"
}

test "doing nothing leaves everyone swimming, and the level can be played again" {
  set_time_limit(120s)

  tab = first_level()
  wait(64s)
  expect tab.is_visible("5 seals are still swimming") and tab.is_visible(role(:img, "0 of 3 stars"))
  expect tab.texts(css(".place")) == List.filled(5, "left swimming")
    and not tab.is_visible("Next level")
  tab.click("Play again")
  expect seconds_left(tab) == 60 and tab.is_visible("Begin")
}

test "one seal that's left swimming costs all the stars, though the others have their places" {
  set_time_limit(180s)

  tab = begin_level(4)
  wait(15s)
  tab.key_down("space")
  wait(63s)
  expect tab.texts(css(".name")) == ["Bearded seal", "Harp seal", "Ringed seal", "Pup"]
  expect tab.texts(css(".place"))
    == ["left swimming", "151 kg pancake", "61 kg pancake", "47 kg pancake"]
  expect tab.is_visible("1 seal is still swimming") and tab.is_visible(role(:img, "0 of 3 stars"))
}

test "winning the last level offers all the levels, and no next one" {
  set_time_limit(240s)

  tab = begin_level(8)
  while not hint_of(tab).contains("Call them in") { follow_the_hint(tab, pace: 500ms) }

  tab.press("c")
  wait(3s)
  expect tab.texts(css("footer h2")) == ["The whole colony is asleep"]
  expect tab.texts(css("footer button")) == ["All levels", "Play again"]
  tab.click("All levels")
  expect tab.is_visible(role(:dialog, "Choose a level"))
}

// A page test can't read an element's color, so test/clock.mjs checks that late means coral.
test "the clock is marked as late for its last 10 seconds, but not once the seals are here" {
  set_time_limit(180s)

  tab = first_level()
  wait(49.5s)
  expect seconds_left(tab) == 11 and tab.count(css(".late")) == 0
  wait(1s)
  expect seconds_left(tab) == 10 and tab.count(css(".countdown.late")) == 1
  wait(10s)
  expect tab.is_visible("The seals are here") and tab.count(css(".late")) == 0
}

test "the swell stays up until the last thing that holds it lets go" {
  tab = first_level()
  tab.point_at(swell_button, 20.0, 20.0)
  tab.pointer_down()
  expect is_raised(tab)
  tab.key_down("space")
  tab.point_at(css("h1"), 5.0, 5.0)
  tab.pointer_up()
  expect is_raised(tab)
  tab.key_up("space")
  expect not is_raised(tab)
}

test "the sea itself can be held, and a touch that's canceled lets go" {
  tab = first_level()
  tab.finger_down(css("canvas"), 600.0, 200.0)
  expect is_raised(tab)
  tab.cancel_touch()
  expect not is_raised(tab)
}

test "a mouse that holds the sea lets go of the swell, even if it's released over the panel" {
  tab = first_level()
  tab.point_at(css("canvas"), 600.0, 200.0)
  tab.pointer_down()
  tab.point_at(css("h1"), 5.0, 5.0)
  expect is_raised(tab)
  tab.pointer_up()
  expect not is_raised(tab)
}

test "a tap calls the seals in, whatever is holding the swell" {
  set_time_limit(180s)

  tab = first_level()
  match each("a finger on the button", "a finger on the sea", "space") {
    "a finger on the button" => tab.finger_down(swell_button, 20.0, 20.0)
    "a finger on the sea" => tab.finger_down(css("canvas"), 600.0, 200.0)
    else => tab.key_down("space")
  }

  expect becomes_true(20s, () => tab.is_enabled("Call them in"))
  tab.finger_down("Call them in", 20.0, 20.0, finger: 2)
  tab.finger_up(finger: 2)
  expect tab.is_visible("The seals are here")
}

// First Ice on a phone, with a finger holding the swell, and "Call them in" gold.
fn held_until_gold(target: Str) -> BrowserTab {
  tab = first_level()
  tab.resize(390, 844)
  tab.finger_down(target, 20.0, if target == swell_button { 20.0 } else { 400.0 })
  expect becomes_true(20s, () => tab.is_enabled("Call them in"))
  tab
}

test "a second finger's tap calls the seals in, though the first finger lifts before it" {
  set_time_limit(180s)

  tab = held_until_gold(each(swell_button, css("canvas")))
  tab.finger_down("Call them in", 20.0, 20.0, finger: 2)
  tab.finger_up()
  wait(50ms)
  tab.finger_up(finger: 2)
  expect tab.is_visible("The seals are here")
}

test "a lone finger that slides far off the gold button calls nobody, but its tap does" {
  set_time_limit(120s)

  tab = held_until_gold(swell_button)
  tab.finger_up()
  tab.finger_down("Call them in", 20.0, 20.0)
  tab.finger_move("Call them in", -100.0, -300.0)
  tab.finger_up()
  expect not tab.is_visible("The seals are here")
  tab.tap("Call them in")
  expect tab.is_visible("The seals are here")
}

test "Enter holds the swell button, but the other mouse button doesn't" {
  tab = first_level()
  tab.key_down("enter")
  expect is_raised(tab)
  tab.key_up("enter")
  tab.right_click(swell_button)
  expect not is_raised(tab)
}

test "Space that's still held when the seals arrive doesn't skip the result" {
  tab = first_level()
  tab.key_down("space")
  expect becomes_true(20s, () => tab.is_enabled("Call them in"))
  tab.click("Call them in")
  wait(3s)
  tab.key_repeat("space")
  tab.key_up("space")
  expect tab.is_visible("Every seal is resting")
}

test "Space that goes down just after the seals arrive doesn't skip the result" {
  set_time_limit(120s)

  tab = first_level()
  tab.key_down("space")
  expect becomes_true(20s, () => tab.is_enabled("Call them in"))
  tab.key_up("space")
  tab.press("c")
  tab.key_down("space")
  wait(3s)
  tab.key_repeat("space")
  tab.key_up("space")
  expect tab.is_visible("Every seal is resting")
}

test "the largest party fits a phone, held either way" {
  (width, height) = each((360, 640), (740, 360), (640, 360))
  tab = visit(width, height)
  tab.click("Levels")
  tab.click(css(".levels li:last-child button"))
  tab.click("Begin")
  wait(500ms)
  for target in [
    swell_button,
    "Call them in",
    "Help",
    css(".goals"),
    css(".guests li:last-child"),
  ] {
    box = tab.bounding_box(target)
    expect box.x >= 0.0 and box.x + box.width <= F64(width) and box.y + box.height <= F64(height)
  }

  expect tab.bounding_box(css("#pool")).height > 250.0
}

test "the last level's weights and the swell's caption can be read on the smallest phones" {
  set_time_limit(120s)

  tab = begin_level(8)
  tab.key_down("space")
  wait(1s)
  expect tab.is_visible("Swell: corners chip, wide plates snap")
  for (width, height) in [(320, 568), (360, 640), (440, 800), (441, 800), (568, 320)] {
    tab.resize(width, height)
    expect_readable(tab)
  }
}

test "in every phase and in any window, the controls are on the screen and cover no others" {
  set_time_limit(240s)

  tab = visit()
  match each("briefing", "play", "verdict") {
    "briefing" => open_level(tab, 4)
    "play" => {
      open_level(tab, 4)
      tab.click("Begin")
    }
    else => {
      open_level(tab, 1)
      tab.click("Begin")
      win(tab)
    }
  }

  expect_controls_fit(tab)
}

test "holding Space or the sea at the briefing begins the level and raises the swell" {
  set_time_limit(120s)

  tab = visit()
  tab.click("Play")
  match each("space", "sea", "space, with the focus lost") {
    "space" => tab.key_down("space")
    "sea" => tab.finger_down(css("canvas"), 600.0, 200.0)
    else => {
      tab.click(css("h1"))
      tab.key_down("space")
    }
  }

  expect is_raised(tab)
}

test "the hint follows the ice" {
  set_time_limit(120s)

  tab = visit()
  tab.click("Levels")
  tab.click(css(".levels li:nth-child(4) button"))
  tab.click("Begin")
  expect tab.texts(css(".hint"))
    == ["A bearded seal needs a larger plate. Let the calm grow and join the ice."]
  expect becomes_true(30s, () => tab.has_text(css(".hint"), "There's enough ice."))
  tab.key_down("space")
  expect becomes_true(4s, () => tab.has_text(css(".hint"), "is cracking"))
}

fn is_promising(tab: BrowserTab) -> Bool { tab.has_text(css(".hint"), "Everyone has a place") }

test "the hint never says that everyone has a place unless they can be called in" {
  set_time_limit(180s)

  tab = first_level()
  always(
    () => not is_promising(tab) or tab.is_enabled("Call them in"),
    () => {
      tab.key_down("space")
      expect becomes_true(20s, () => is_promising(tab))
      wait(each(0s, 1.25s))

      // In a calm, the pancakes freeze together.
      tab.key_up("space")
      expect becomes_true(30s, () => tab.is_disabled("Call them in"))
    },
  )
}

test "the hint stops asking for a snap as soon as it has no reason to" {
  set_time_limit(120s)

  tab = begin_level(3)
  var game = Game(:great_sheet), asked = 0
  game.begin()
  tab.key_down("space")
  for _ in 0..18 {
    wait(500ms)
    for _ in 0..15 { _ = game.tick(true) }

    is_asking = tab.has_text(css(".hint"), "to snap a wide one")
    expect is_asking == (level_advice(game) == :snap)
    asked += Int(is_asking)
  }

  expect asked == 14
}
