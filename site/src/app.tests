import test_tabs { css, open_tab, wait }

test "the canvas shows pale ice in the middle of dark water" with test_tabs {
  tab = open_tab("/")
  tab.resize(800, 600)
  wait(500ms)
  expect tab.attribute(css("canvas"), "aria-label") == "A cold sea with 34 plates of ice"
  expect tab.color_at(css("canvas"), 10.0, 500.0).r < 40
  expect any step in 0..20 {
    tab.color_at(css("canvas"), 350.0 + 5.0 * F64(step), 330.0).r > 90
  }
}
