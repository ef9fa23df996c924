// Seasons on the page. What it shows is compared with the same season, played apart from it.
import test_tabs { BrowserTab, css, role, wait }
import ./rules/almanac { parse_number }
import ./rules/season { Season, played }
import ./visits {
  begin_crowded, begin_season, expect_controls_fit, expect_readable, follow_the_hint, hint_of,
  is_raised, number_field, open_level, open_season, seconds_left, swell_button, visit,
}

with test_tabs

fn heading(tab: BrowserTab) -> List<Text> { tab.texts(css("aside header > *")) }

fn tally(tab: BrowserTab) -> List<Text> { tab.texts(css(".tally p")) }

test "the title and the list of levels each offer a season, with a random number" {
  tab = visit()
  tab.click("Season")
  first = tab.value(number_field)
  expect parse_number(first) is not none and heading(tab) == ["Season {first}", "Party 1"]
  expect tally(tab) == ["Score 0", "Seals lost 0 of 3"] and tab.is_focused("Begin")

  tab.click("Levels")
  tab.click("Season")
  expect tab.value(number_field) != first and tab.count(role(:dialog)) == 0
}

test "anything but a number from 1 to 9999 is refused, however the season is begun" {
  set_time_limit(120s)

  tab = visit()
  open_season(tab, 42)
  for text in ["0", "10000", "4.5", "abc", ""] {
    tab.type(number_field, text)
    tab.press("enter")
    tab.click("Begin")
    tab.press("space")
    tab.finger_down(css("canvas"), 600.0, 100.0)
    tab.finger_up()
    expect tab.texts(role(:alert)) == ["Type a whole number from 1 to 9999."]
    expect tab.is_visible("Begin") and not tab.is_visible(swell_button)
  }

  tab.type(number_field, "9999")
  expect not tab.is_visible("Type a whole number from 1 to 9999.")
  tab.press("enter")
  wait(1.5s)
  expect heading(tab)[0] == "Season 9999" and seconds_left(tab) == 39
}

test "a refused number leaves the last good one's season, and spaces and zeros are accepted" {
  tab = visit()
  open_season(tab, 7)
  tab.press_in(number_field, "x")
  expect tab.value(number_field) == "7x" and heading(tab)[0] == "Season 7"
  expect tab.texts(role(:alert)) == ["Type a whole number from 1 to 9999."]
  tab.type(number_field, " 042 ")
  tab.click("Begin")
  wait(1.5s)
  expect heading(tab)[0] == "Season 42" and seconds_left(tab) == 39
}

test "typing in the number's field sets off no shortcut" {
  tab = visit()
  open_season(tab, 42)
  for key in ["c", "p", "m", "l", "?", "r", "space"] { tab.press_in(number_field, key) }

  expect tab.is_focused(number_field) and tab.is_visible("Mute") and tab.count(role(:dialog)) == 0
}

test "Start over keeps the number, and P pauses a season and resumes it" {
  tab = begin_season(42)
  wait(2.5s)
  tab.press("p")
  wait(5s)
  tab.press("p")
  expect seconds_left(tab) == 38
  wait(2s)
  expect seconds_left(tab) == 36
  tab.click("Start over")
  expect tab.value(number_field) == "42" and heading(tab)[0] == "Season 42"
  expect seconds_left(tab) == 40
}

test "R brings back a season's briefing, with its number" {
  tab = begin_season(42)
  wait(3.5s)
  expect seconds_left(tab) == 37
  tab.press("r")
  expect tab.value(number_field) == "42" and seconds_left(tab) == 40
  expect tab.texts(css(".notice p")) == [
    "A party arrives every 40 seconds. Each seal rests for 45, floats away on its plate, and "
      + "scores its kilos. A snug place, up to 1½ times its weight, scores ×2. A seal with no "
      + "place is lost, and three lost end the season. Its number fixes the ice and the parties.",
  ]
}

fn rows_for(season: Season) -> List<Text> {
  var free = season.sea.plates
    .filter(it => it.is_pancake() and not season.colony.taken().has(it.id))
    .map(plate => plate.kilos())
    .sorted()
  season.party.seals.map(seal => {
    at = free.find_where(kilos => kilos >= seal.kilos) else return "no place yet"
    "{free.remove(at)} kg pancake"
  })
}

test "after a minute at the briefing and another's pause, the panel agrees with the rules" {
  set_time_limit(300s)

  tab = visit()
  open_season(tab, 42)
  wait(60s)
  tab.click("Begin")
  wait(12s)
  tab.key_down("space")
  wait(38s)
  tab.press("p")
  tab.key_up("space")
  wait(60s)

  // Two ringed seals and a pup came at 40 seconds, and all their places are snug.
  expect heading(tab) == ["Season 42", "Party 2"] and seconds_left(tab) == 30
  expect tab.texts(css(".kind")) == ["Ringed seal", "Ringed seal", "Pup"]
  expect tab.texts(css(".rest")) == List.filled(3, "35 s left")
  expect tab.count(css(".resters .snug")) == 3 and tally(tab) == ["Score 0", "Seals lost 0 of 3"]
  expect tab.texts(css(".weight")) == ["90 kg", "60 kg", "30 kg"]
  expect tab.texts(css(".place")) == rows_for(played(42, calm: 12, swell: 38))

  tab.press("p")
  tab.key_down("space")
  wait(36s)
  expect heading(tab)[1] == "Party 3" and tally(tab) == ["Score 300", "Seals lost 0 of 3"]
  expect tab.texts(css(".place")) == rows_for(played(42, calm: 12, swell: 74))
  expect tab.texts(css(".rest")) == List.filled(3, "39 s left")
}

test "the result gives the score and the party, names the lost, and offers the same season" {
  set_time_limit(240s)

  // Pups are the only seals that a swell alone makes places for.
  tab = begin_season(42)
  tab.key_down("space")
  wait(41s)
  expect tally(tab) == ["Score 0", "Seals lost 2 of 3"]
  tab.key_down("enter")
  wait(42s)

  // The keys that were holding the swell mustn't skip the result.
  for key in ["space", "enter"] {
    tab.key_repeat(key)
    tab.key_up(key)
  }

  expect tab.texts(css("footer [role=status] > *"))
    == ["You scored 120", "The season ended at party 2."]
  expect tab.texts(css(".losses li")) == [
    "Ringed seal, party 1: no free plate was large enough.",
    "Ringed seal, party 1: no free plate was large enough.",
    "Ribbon seal, party 2: no free plate was large enough.",
    "Ringed seal, party 2: no free plate was large enough.",
  ]
  expect tally(tab) == ["Score 120", "Seals lost 4"] and tab.stored(:local, "progress") is none

  tab.click("Same season")
  expect tab.value(number_field) == "42" and tally(tab) == ["Score 0", "Seals lost 0 of 3"]
}

test "a calm leaves plates that aren't pancakes, and the result offers a new season" {
  set_time_limit(240s)

  tab = begin_season(42)
  wait(43s)
  expect tab.texts(css(".losses li")) == ["Ringed seal", "Ringed seal", "Pup"].map(
    name => "{name}, party 1: the free plates that were large enough weren't pancakes."
  )
  expect_controls_fit(tab)
  tab.click("New season")
  expect tab.value(number_field) != "42" and heading(tab)[1] == "Party 1"
}

test "a season's briefing and controls fit any window, and can be read at 320 pixels" {
  set_time_limit(240s)

  tab = visit()
  open_season(tab, 298)
  if each(false, true) {
    tab.click("Begin")
    tab.key_down("space")
    wait(1s)
    tab.resize(320, 568)
    expect tab.count(css(".guests li")) == 5
    expect_readable(tab)
    expect not tab.overflows_horizontally(css("aside"))
  }

  expect_controls_fit(tab)
}

test "one tap or one press calls in one party, and the swell can be held afterward" {
  set_time_limit(240s)

  // By now there are places for the first two parties.
  tab = begin_season(42)
  wait(12s)
  tab.key_down("space")
  wait(20s)
  match each("a tap", "a second finger", "a held Enter") {
    "a tap" => tab.tap("Call them in")
    "a second finger" => {
      tab.finger_down(swell_button, 20.0, 20.0)
      tab.finger_down("Call them in", 20.0, 20.0, finger: 2)
      tab.finger_up(finger: 2)
      tab.finger_up()
    }
    else => {
      tab.focus("Call them in")
      tab.key_down("enter")
      tab.key_repeat("enter")
      tab.key_up("enter")
    }
  }

  expect heading(tab)[1] == "Party 2" and seconds_left(tab) == 40 and tab.is_enabled("Call them in")
  tab.key_up("space")
  tab.click("Call them in")
  expect heading(tab)[1] == "Party 3"
  tab.key_down("space")
  expect is_raised(tab)
}

test "a second finger's tap calls in one party of two, whichever finger lifts first" {
  set_time_limit(240s)

  tab = begin_season(29)
  wait(12s)
  tab.finger_down(swell_button, 20.0, 20.0)
  wait(18s)
  tab.finger_down("Call them in", 20.0, 20.0, finger: 2)
  for finger in each([1, 2], [2, 1]) {
    tab.finger_up(finger: finger)
    wait(50ms)
  }

  expect heading(tab)[1] == "Party 2" and tab.is_enabled("Call them in")
}

test "a tap calls in just one party, wherever another finger is, and whenever it lands or lifts" {
  set_time_limit(300s)

  // By now there are places for the first five parties.
  tab = begin_season(7)
  wait(8s)
  tab.key_down("space")
  wait(22s)
  tab.key_up("space")

  other = each(none, swell_button, css("canvas"), css("aside"), "Call them in")
  targets: List<Text?> = ["Call them in", other]
  var party = 1
  for landing in [[0, 1], [1, 0]] {
    for lifting in [[0, 1], [1, 0]] {
      for at in landing {
        tab.finger_down(targets[at] else continue, 20.0 + 30.0 * F64(at), 10.0, finger: at + 1)
      }

      for at in lifting {
        if targets[at] is not none { tab.finger_up(finger: at + 1) }
      }

      party += 1
      expect heading(tab)[1] == "Party {party}" and tab.is_enabled("Call them in")
      expect tab.is_focused(swell_button) and not is_raised(tab)
    }
  }
}

test "the hint warns when the plate under a seal is cracking" {
  set_time_limit(240s)

  tab = begin_season(3)
  while not hint_of(tab).starts_with("The plate under") { follow_the_hint(tab, pace: 500ms) }

  expect hint_of(tab) == "The plate under a ribbon seal is cracking. Let go for a moment!"
}

// Each resting seal's warning, or "" if it has none.
fn warnings(tab: BrowserTab) -> List<Text> {
  List.filled_by(tab.count(css(".resters li")), at => {
    tab.texts(css(".resters li:nth-child({at + 1}) .thin")).join("")
  })
}

test "the lines of the seals on thin ice follow their plates and their spares" {
  set_time_limit(240s)

  // The free pancakes bear 41, 44, 47, 48, 51, 56, 60, 68, 68, 69, 81, 81, 82, 95 and 131 kg, and
  // the party on its way counts on three of them.
  tab = begin_crowded(29)
  wait(2s)
  expect tab.texts(css(".kind"))
    == ["Ringed seal", "Ringed seal", "Pup", "Ribbon seal", "Ribbon seal"]
  expect tab.texts(css(".place")) == ["95 kg pancake", "131 kg pancake", "41 kg pancake"]
  expect warnings(tab) == [
    "64 kg, 92% round, spare: 60 kg",
    "",
    "42 kg, 87% round, spare: 44 kg",
    "101 kg, 87% round, no spare",
    "",
  ]

  // Knocks have made the pup's plate round, and the second ringed seal's small.
  wait(6s)
  expect warnings(tab) == [
    "62 kg, 93% round, spare: 65 kg",
    "65 kg, 94% round, spare: 66 kg",
    "",
    "97 kg, 92% round, no spare",
    "",
  ]
  expect tab.texts(css(".stranded")) == ["97 kg, 92% round, no spare"]
  tab.resize(761, 601)
  expect not tab.overflows_horizontally(css("aside"))
}

test "the panel's warnings go when the season ends" {
  set_time_limit(240s)

  // The pup is still on its 30 kg plate at the end.
  tab = begin_season(42)
  tab.key_down("space")
  wait(79s)
  expect warnings(tab) == ["30 kg, 94% round, spare: 31 kg"]
  wait(2s)
  expect tab.texts(css(".rest")) == ["resting", "resting"] and warnings(tab) == ["", ""]
}

test "How to play explains thin ice" {
  tab = visit()
  tab.click("Help")
  expect tab.has_text(
    css(".help"),
    "on thin ice while its plate is under 88% round, or bears less than 1.1 times its weight.",
  )
}

test "typing and pressing things at random breaks nothing in a season" {
  set_time_limit(120s)

  tab = visit()
  tab.click("Season")
  tab.run_random_steps(40)
}

const two_stars = `{"stars":{"first_ice":2}}`

test "a finished season is the best after a reload only if it scored more, and earns no stars" {
  set_time_limit(300s)

  (saved, shown) = each(
    (`{"points":119,"season":7}`, "Best score: 120, in season 42"),
    (`{"points":120,"season":7}`, "Best score: 120, in season 7"),
  )
  tab = begin_season(42)
  tab.store(:local, "progress", two_stars)
  tab.store(:local, "best_season", saved)
  tab.key_down("space")
  wait(81s)
  tab.reload()
  expect tab.is_visible("2 of 24 stars") and tab.stored(:local, "progress") == two_stars
  tab.click("Season")
  expect tab.texts(css(".best")) == [shown]
}

test "a season that's started over isn't recorded, but the first that's finished is, even at 0" {
  set_time_limit(240s)

  tab = begin_season(42)
  wait(3s)
  tab.click("Start over")
  expect tab.texts(css(".best")) == ["No best score yet"]
  tab.click("Begin")
  wait(41s)
  tab.click("Start over")
  expect tab.texts(css(".best")) == ["Best score: 0, in season 42"]
}

test "a season that's left for a level isn't recorded, whatever it had scored" {
  set_time_limit(240s)

  tab = begin_season(42)
  wait(12s)
  tab.key_down("space")
  wait(74s)
  expect tally(tab)[0] == "Score 300"
  tab.key_up("space")
  open_level(tab, 1)
  expect tab.texts(css("h1")) == ["First Ice"]
  tab.reload()
  tab.click("Season")
  expect tab.texts(css(".best")) == ["No best score yet"]
}

test "the stars still load when the saved score is damaged" {
  tab = visit()
  tab.store(:local, "progress", two_stars)
  damaged = each(`{"points":6`, `{"points":-5,"season":7}`, `{"points":620,"season":0}`)
  tab.store(:local, "best_season", damaged)
  tab.reload()
  expect tab.is_visible("2 of 24 stars")
  tab.click("Season")
  expect tab.texts(css(".best")) == ["No best score yet"]
}
