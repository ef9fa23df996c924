import random
import test_tabs { BoundingBox, BrowserTab, css, role, wait }
import ./rules/levels { Level }
import ./visits {
  begin_level, first_level, is_inside, is_raised, seconds_left, visit, win, windows,
}

with test_tabs

test "every dialog stops the clock and lets go of the swell" {
  set_time_limit(120s)

  tab = first_level()
  tab.key_down("space")
  wait(2.5s)
  tab.press(each("p", "l", "?"))
  tab.key_up("space")
  wait(5s)
  expect tab.count(role(:dialog)) == 1
  tab.press("escape")
  expect seconds_left(tab) == 58 and not is_raised(tab)
  wait(2s)
  expect seconds_left(tab) == 56
}

test "P pauses, and P again resumes with the clock where it was" {
  tab = first_level()
  wait(2.5s)
  tab.press("p")
  if each(false, true) { tab.click(css("dialog h2")) }
  wait(5s)
  expect tab.is_visible("Paused")
  tab.press("p")
  expect tab.count(role(:dialog)) == 0 and seconds_left(tab) == 58
  wait(2s)
  expect seconds_left(tab) == 56
}

test "a P that's held down only pauses, and no other shortcut ends a pause" {
  tab = first_level()
  tab.key_down("p")
  tab.key_repeat("p")
  tab.key_up("p")
  for key in ["r", "l", "ctrl+p"] { tab.press(key) }

  expect tab.is_visible("Paused")
}

test "P doesn't close the other dialogs" {
  tab = first_level()
  tab.press(each("l", "?"))
  tab.press("p")
  expect tab.count(role(:dialog)) == 1 and not tab.is_visible("Paused")
}

test "a key whose release is never heard doesn't hold the swell after a pause" {
  tab = first_level()
  tab.key_down("space")
  tab.click("Pause")
  tab.click("Resume")
  expect not is_raised(tab)
}

test "Space that's still held when Levels opens doesn't throw the game away" {
  tab = begin_level(3)
  tab.key_down("space")
  tab.click("Levels")
  tab.key_repeat("space")
  tab.key_up("space")
  expect tab.texts(css("h1")) == ["The Great Sheet"] and tab.count(role(:dialog)) == 1
}

test "a held key presses nothing, whichever tool has been clicked since it went down" {
  set_time_limit(120s)

  key = each("space", "enter")
  tab = begin_level(3)
  for place in 1..=tab.count(css("nav > button")) {
    tab.key_down(key)
    tab.click(css("nav > button:nth-of-type({place})"))
    before = (tab.texts(css("h1, h2, button")), tab.stored(:local, "muted"))
    tab.key_repeat(key)
    tab.key_up(key)
    expect (tab.texts(css("h1, h2, button")), tab.stored(:local, "muted")) == before

    tab.press("escape")
    tab.click("Start over")
    tab.click("Begin")
  }
}

test "a long press of Space still presses the button that it began on" {
  tab = first_level()
  tab.press("p")
  tab.key_down("space")
  tab.key_repeat("space")
  tab.key_up("space")
  expect tab.count(role(:dialog)) == 0 and not is_raised(tab)
}

test "leaving the window pauses the game" {
  tab = first_level()
  tab.key_down("space")
  tab.hide()
  wait(30s)
  tab.show()
  tab.click("Resume")
  expect seconds_left(tab) == 60 and not is_raised(tab)
}

test "starting over resets the clock, and calling too soon does nothing" {
  tab = first_level()
  wait(3.5s)
  tab.press("c")
  expect seconds_left(tab) == 57
  tab.click("Start over")
  expect seconds_left(tab) == 60 and tab.is_focused("Begin")
}

test "R brings back the briefing of the level that's being played" {
  tab = begin_level(2)
  wait(3.5s)
  expect seconds_left(tab) == 57
  tab.press("r")
  expect tab.texts(css("h1")) == ["Mothers"] and seconds_left(tab) == 60
  expect tab.has_text(css(".notice"), "too small for the mothers") and tab.is_visible("Begin")
}

test "the keys for a level do nothing on the title screen" {
  tab = visit()
  for key in ["c", "p", "r"] { tab.press(key) }

  wait(1s)
  expect tab.texts(css("h1")) == ["A Pan of Ice"] and tab.count(role(:dialog)) == 0
  expect tab.stored(:local, "progress") is none
}

test "stars outlast a reload, and any level can be chosen" {
  tab = first_level()
  win(tab)
  tab.reload()
  expect tab.is_visible("Play level 2") and tab.is_visible("2 of 24 stars")
  tab.click("Levels")
  expect tab.attribute(css(".levels li:first-child .stars"), "aria-label") == "2 of 3 stars"
  expect tab.count(css(".levels .won")) == 2
  tab.click(css(".levels li:last-child button"))
  expect tab.texts(css("h1")) == ["The Whole Colony"] and tab.count(css(".guests li")) == 10
  expect tab.texts(css(".weight"))
    == [360, 360, 240, 140, 140, 90, 90, 60, 60, 30].map(kilos => "{kilos} kg")
}

test "a worse result doesn't replace a better one from another tab" {
  tab = first_level()
  tab.store(:local, "progress", `{"stars":{"first_ice":3}}`)
  win(tab)
  tab.reload()
  expect tab.is_visible("3 of 24 stars")
}

test "damaged or full storage doesn't stop a game" {
  tab = visit()
  tab.store(:local, "progress", `{"stars":{"first_ice":99}}`)
  tab.reload()
  tab.set_storage_full(true)
  tab.click("Play")
  tab.click("Begin")
  win(tab)
  expect tab.is_visible("Every seal is resting")
}

test "pressing things at random breaks nothing" {
  set_time_limit(120s)

  visit().run_random_steps(40)
}

test "the sound stays off after a reload" {
  tab = visit()
  tab.click("Mute")
  tab.reload()
  expect tab.is_visible("Unmute")
  tab.press("m")
  expect tab.is_visible("Mute")
}

// The title screen, once the first few levels have been won with this many stars each.
fn title_after(levels: Int, stars: Int) -> BrowserTab {
  tab = visit()
  won = Level.all[..levels].map(level => "\"{level.name}\":{stars}").join(",")
  tab.store(:local, "progress", `{"stars":{` + won + "}}")
  tab.reload()
  expect tab.texts(css("section small"))
    == if levels == 0 { [] } else { ["{levels * stars} of 24 stars"] }
  tab
}

fn expect_title_shows(tab: BrowserTab, width: Int, height: Int) {
  tab.resize(width, height)
  screen = BoundingBox { x: 0.0, y: 0.0, width: F64(width), height: F64(height) }
  toolbar = tab.bounding_box(css("nav"))
  parts = tab.bounding_boxes(css("section :is(h1, p, button, small)"))
  expect parts.size >= 6
    and parts.all(part => is_inside(part, screen) and not part.overlaps(toolbar))
}

test "the whole title screen shows on a small phone, with or without stars" {
  set_time_limit(120s)

  (levels, stars) = each((0, 0), (1, 2), (8, 3))
  tab = title_after(levels, stars)
  for (width, height) in [(568, 320), (568, 481), (320, 568)] {
    expect_title_shows(tab, width, height)
  }
}

test "the whole title screen shows in any window, whatever has been won" {
  set_time_limit(240s)

  (levels, stars) = each((0, 0), (7, 3), (8, 3))
  tab = title_after(levels, stars)
  for (width, height) in windows() { expect_title_shows(tab, width, height) }

  // Lines also wrap between those sizes, and most of all in small windows.
  var rng = random.new(levels)
  for _ in 0..30 {
    (short, long) = (320 + rng.below(1 + rng.below(400)), 568 + rng.below(1 + rng.below(600)))
    expect_title_shows(tab, long, short)
    expect_title_shows(tab, short, long)
  }
}
