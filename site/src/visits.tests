// Steps that the page tests share.
import test_tabs { BoundingBox, BrowserTab, becomes_true, css, open_blank_tab, wait }

pub const swell_button = "Hold for swell"

// A low frame rate lets a test play a whole level quickly.
pub fn visit(width: Int = 900, height: Int = 600) -> BrowserTab {
  tab = open_blank_tab()
  tab.resize(width, height)
  tab.set_frame_rate(4)
  tab.visit("/")
  tab
}

pub fn first_level() -> BrowserTab {
  tab = visit()
  tab.click("Play")
  tab.click("Begin")
  tab
}

pub fn is_raised(tab: BrowserTab) -> Bool { tab.attribute(swell_button, "aria-pressed") == "true" }

pub fn seconds_left(tab: BrowserTab) -> Int {
  clock = tab.texts(css("[role=timer] b"))[0]
  clock.cut(' ').0.to_int() else panic("the clock shows {clock}")
}

// Wins the first level with two stars, and waits for the verdict.
pub fn win(tab: BrowserTab) {
  tab.key_down("space")
  expect becomes_true(20s, () => tab.is_enabled("Call them in"))
  tab.key_up("space")
  tab.press("c")
  wait(3s)
}

pub fn open_level(tab: BrowserTab, number: Int) {
  tab.click("Levels")
  tab.click(css(".levels li:nth-child({number}) button"))
}

pub fn begin_level(number: Int) -> BrowserTab {
  tab = visit()
  open_level(tab, number)
  tab.click("Begin")
  tab
}

pub fn hint_of(tab: BrowserTab) -> Text { tab.texts(css(".hint")).join("") }

// Does just what the hint says, and keeps to that for this long. Calling a party in renews the
// hint, so it's then read again.
pub fn follow_the_hint(tab: BrowserTab, pace: Duration) {
  if hint_of(tab).contains("Call them in") { tab.press("c") }
  if hint_of(tab).contains("Hold the swell") != is_raised(tab) {
    if is_raised(tab) { tab.key_up("space") } else { tab.key_down("space") }
  }

  wait(pace)
}

pub fn is_inside(inner: BoundingBox, outer: BoundingBox) -> Bool {
  outer.x <= inner.x
    and inner.x + inner.width <= outer.x + outer.width
    and outer.y <= inner.y
    and inner.y + inner.height <= outer.y + outer.height
}

// The party's weights have clear space between them, and the swell's button holds all its words.
pub fn expect_readable(tab: BrowserTab) {
  weights = tab.bounding_boxes(css(".guests .weight"))
  for at, weight in weights {
    padded = BoundingBox { ..weight, width: weight.width + 4.0 }
    expect not weights[at + 1..].any(next => padded.overlaps(next))
  }

  button = tab.bounding_box(swell_button)
  expect tab.bounding_boxes(css(".swell :is(b, small)")).all(words => is_inside(words, button))
  expect not tab.overflows_horizontally(css(".swell"))
}

pub const number_field = "Season number"

pub fn open_season(tab: BrowserTab, number: Int) {
  tab.click("Season")
  tab.type(number_field, "{number}")
}

pub fn begin_season(number: Int) -> BrowserTab {
  tab = visit()
  open_season(tab, number)
  tab.click("Begin")
  tab
}

// Plays as `thin_ice.crowded` does, and leaves the swell held.
pub fn begin_crowded(number: Int) -> BrowserTab {
  tab = begin_season(number)
  wait(12s)
  tab.key_down("space")
  wait(18s)
  tab.press("c")
  tab.press("c")
  tab
}

// Windows from the smallest phone's up, on both sides of each size where the styles change.
pub fn windows() -> List<(Int, Int)> {
  [320, 360, 568, 667, 760, 761, 900]
    .flat_map(width => [320, 375, 480, 481, 568, 601, 1000].map(height => (width, height)))
    .filter(((width, height)) => max(width, height) >= 568)
}

pub fn expect_controls_fit(tab: BrowserTab) {
  for (width, height) in windows() {
    tab.resize(width, height)
    (panel, toolbar) = (tab.bounding_box(css("aside")), tab.bounding_box(css("nav")))
    for box in tab.bounding_boxes(css("footer :is(section, p, h2, button)")) {
      expect box.x >= 0.0 and box.x + box.width <= F64(width)
      expect box.y >= 0.0 and box.y + box.height <= F64(height)
      expect not box.overlaps(panel) and not box.overlaps(toolbar)
    }
  }
}
