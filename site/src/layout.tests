// A level's panel and controls, in windows of every size.
import test_tabs { css, wait }
import ./visits {
  begin_level, expect_controls_fit, expect_readable, open_level, swell_button, visit, win,
}

with test_tabs

test "the largest party fits a phone, held either way" {
  (width, height) = each((360, 640), (740, 360), (640, 360))
  tab = visit(width, height)
  open_level(tab, 8)
  tab.click("Begin")
  wait(500ms)
  for target in [
    swell_button,
    "Call them in",
    "Help",
    css(".goals"),
    css(".guests li:last-child"),
  ] {
    box = tab.bounding_box(target)
    expect box.x >= 0.0 and box.x + box.width <= F64(width) and box.y + box.height <= F64(height)
  }

  expect tab.bounding_box(css("#pool")).height > 250.0
}

test "the last level's weights and the swell's caption can be read on the smallest phones" {
  set_time_limit(120s)

  tab = begin_level(8)
  tab.key_down("space")
  wait(1s)
  expect tab.is_visible("Swell: corners chip, wide plates snap")
  for (width, height) in [(320, 568), (360, 640), (440, 800), (441, 800), (568, 320)] {
    tab.resize(width, height)
    expect_readable(tab)
  }
}

test "in every phase and in any window, the controls are on the screen and cover no others" {
  set_time_limit(240s)

  tab = visit()
  match each("briefing", "play", "verdict") {
    "briefing" => open_level(tab, 4)
    "play" => {
      open_level(tab, 4)
      tab.click("Begin")
    }
    else => {
      open_level(tab, 1)
      tab.click("Begin")
      win(tab)
    }
  }

  expect_controls_fit(tab)
}
