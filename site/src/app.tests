// A level on the page, from its briefing to its verdict.
import test_tabs { becomes_true, css, role, wait }
import ./visits { begin_level, first_level, follow_the_hint, hint_of, seconds_left, visit }

with test_tabs

test "a level shows its party, and its clock waits for Begin" {
  tab = visit()
  tab.click("Play")
  wait(3s)
  expect tab.texts(css(".name")) == List.filled(5, "Pup")
    and tab.texts(css(".weight"))[0] == "30 kg"
  expect tab.texts(css(".place")) == List.filled(5, "no place yet") and seconds_left(tab) == 60
  tab.press("space")
  wait(10.5s)
  expect seconds_left(tab) == 50
}

test "holding Space wins the first level, and the next one opens" {
  tab = first_level()
  expect tab.is_disabled("Call them in") and tab.is_visible("Calm: ice grows and joins")
  tab.key_down("space")
  expect becomes_true(20s, () => tab.is_enabled("Call them in"))
  expect tab.is_visible("Swell: corners chip, wide plates snap") and tab.count(css(".placed")) == 5
  tab.key_up("space")
  tab.click("Call them in")
  wait(3s)
  expect tab.is_visible("Every seal is resting") and tab.is_visible(role(:img, "2 of 3 stars"))
  expect tab.texts(css(".goals .won")) == ["A place for every seal", "20 seconds to spare"]
  tab.click("Next level")
  expect tab.texts(css("h1")) == ["Mothers"]
  expect tab.texts(css(".weight")) == ["90 kg", "90 kg", "90 kg", "30 kg", "30 kg", "30 kg"]
}

test "a party that's called in as the clock shows 20 earns the third star, and at 19 it doesn't" {
  set_time_limit(120s)

  (time, clock, is_early) = each((40.75s, 20, true), (41.25s, 19, false))
  tab = first_level()
  tab.key_down("space")
  wait(time)
  expect seconds_left(tab) == clock
  tab.press("c")
  wait(3s)
  won = tab.texts(css(".goals .won"))
  expect won.has("A place for every seal") and won.has("20 seconds to spare") == is_early
  expect tab.stored(:local, "progress") == `{"stars":{"first_ice":` + "{won.size}}}"
}

test "doing nothing leaves everyone swimming, and the level can be played again" {
  set_time_limit(120s)

  tab = first_level()
  wait(64s)
  expect tab.is_visible("5 seals are still swimming") and tab.is_visible(role(:img, "0 of 3 stars"))
  expect tab.texts(css(".place")) == List.filled(5, "left swimming")
    and not tab.is_visible("Next level")
  tab.click("Play again")
  expect seconds_left(tab) == 60 and tab.is_visible("Begin")
}

test "one seal that's left swimming costs all the stars, though the others have their places" {
  set_time_limit(180s)

  tab = begin_level(4)
  wait(15s)
  tab.key_down("space")
  wait(63s)
  expect tab.texts(css(".name")) == ["Bearded seal", "Harp seal", "Ringed seal", "Pup"]
  expect tab.texts(css(".place"))
    == ["left swimming", "151 kg pancake", "61 kg pancake", "47 kg pancake"]
  expect tab.is_visible("1 seal is still swimming") and tab.is_visible(role(:img, "0 of 3 stars"))
}

test "winning the last level offers all the levels, and no next one" {
  set_time_limit(240s)

  tab = begin_level(8)
  while not hint_of(tab).contains("Call them in") { follow_the_hint(tab, pace: 500ms) }

  tab.press("c")
  wait(3s)
  expect tab.texts(css("footer h2")) == ["The whole colony is asleep"]
  expect tab.texts(css("footer button")) == ["All levels", "Play again"]
  tab.click("All levels")
  expect tab.is_visible(role(:dialog, "Choose a level"))
}

// A page test can't read an element's color, so test/clock.mjs checks that late means coral.
test "the clock is marked as late for its last 10 seconds, but not once the seals are here" {
  set_time_limit(180s)

  tab = first_level()
  wait(49.5s)
  expect seconds_left(tab) == 11 and tab.count(css(".late")) == 0
  wait(1s)
  expect seconds_left(tab) == 10 and tab.count(css(".countdown.late")) == 1
  wait(10s)
  expect tab.is_visible("The seals are here") and tab.count(css(".late")) == 0
}
