// The hint as the page shows it in a level. rules/advice.tests checks the advice itself.
import test_tabs { BrowserTab, becomes_true, css, wait }
import ./rules/advice { level_advice }
import ./rules/game { Game }
import ./visits { begin_level, first_level }

with test_tabs

test "the hint follows the ice" {
  set_time_limit(120s)

  tab = begin_level(4)
  expect tab.texts(css(".hint"))
    == ["A bearded seal needs a larger plate. Let the calm grow and join the ice."]
  expect becomes_true(30s, () => tab.has_text(css(".hint"), "There's enough ice."))
  tab.key_down("space")
  expect becomes_true(4s, () => tab.has_text(css(".hint"), "is cracking"))
}

fn is_promising(tab: BrowserTab) -> Bool { tab.has_text(css(".hint"), "Everyone has a place") }

test "the hint never says that everyone has a place unless they can be called in" {
  set_time_limit(180s)

  tab = first_level()
  always(
    () => not is_promising(tab) or tab.is_enabled("Call them in"),
    () => {
      tab.key_down("space")
      expect becomes_true(20s, () => is_promising(tab))
      wait(each(0s, 1.25s))

      // In a calm, the pancakes freeze together.
      tab.key_up("space")
      expect becomes_true(30s, () => tab.is_disabled("Call them in"))
    },
  )
}

test "the hint stops asking for a snap as soon as it has no reason to" {
  set_time_limit(120s)

  tab = begin_level(3)
  var game = Game(:great_sheet), asked = 0
  game.begin()
  tab.key_down("space")
  for _ in 0..18 {
    wait(500ms)
    for _ in 0..15 { _ = game.tick(true) }

    is_asking = tab.has_text(css(".hint"), "to snap a wide one")
    expect is_asking == (level_advice(game) == :snap)
    asked += Int(is_asking)
  }

  expect asked == 14
}
