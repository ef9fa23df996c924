import test_tabs { BrowserTab, TestColor, css, wait }
import ./drawing/camera { Camera }
import ./drawing/ice
import ./rules/game { Game }
import ./rules/sea { ticks_per_second }
import ./visits { first_level }

with test_tabs

// The first level, played without a page, with the swell held until `seconds` after the arrival.
fn held_throughout(seconds: Int) -> Game {
  var game = Game(:first_ice)
  game.begin()
  for _ in 0..(60 + seconds) * ticks_per_second { _ = game.tick(true) }

  game
}

fn color_over(tab: BrowserTab, game: Game, spot: Point) -> TestColor {
  box = tab.bounding_box(css("#pool"))
  size = point(box.width, box.height)
  camera = Camera.fitting(Frame { center: point(box.x, box.y) + size / 2.0, size }, game.sea.plates)
  pixel = camera.center + spot * camera.zoom
  tab.color_at(css("canvas"), pixel.x, pixel.y)
}

test "the panel and the canvas show each pup on the plate that the rules give it" {
  set_time_limit(180s)

  tab = first_level()
  tab.key_down("space")
  wait(74s)
  game = held_throughout(14)

  // Worked out afresh: pups all weigh 30 kg, so they take the five smallest pancakes of that size.
  pancakes = game.sea.plates.filter(plate => plate.is_pancake() and plate.kilos() >= 30)
  chosen = pancakes.sorted_by(plate => plate.kilos())[..5]
  expect tab.texts(css(".place")) == chosen.map(plate => "{plate.kilos()} kg pancake")
  least = chosen.map(plate => plate.outline.roundness()).min() else panic("none was chosen")
  expect tab.texts(css(".goals small")) == ["(least {(100.0 * least).floor().to_fixed(0)}%)"]
  expect tab.attribute(css("canvas"), "aria-label")
    == "A cold sea with {game.sea.plates.size} plates of ice"

  // A pup's fur is warm, and ice is cold. Both are far paler than the water, and a pancake is
  // white.
  for plate in game.sea.plates {
    color = color_over(tab, game, plate.outline.center)
    expect color.g > 140 and (color.r > color.b) == chosen.any(other => other.id == plate.id)
    if plate.is_pancake() { expect color.r > 190 }
  }

  expect tab.color_at(css("canvas"), 10.0, 590.0).g < 70

  // There was no time to spare, and the stars are saved though nobody called the party in.
  is_round = least >= 0.9
  expect tab.count(css(".goals .won")) == (if is_round { 2 } else { 1 })
  expect tab.count(css(".goals .won:last-child")) == 0
  tab.reload()
  expect tab.is_visible(if is_round { "2 of 24 stars" } else { "1 of 24 stars" })
}

test "during play, gold rings go round the chosen plates and no others" {
  set_time_limit(120s)

  // The pause holds the ice still while the camera settles.
  tab = first_level()
  tab.key_down("space")
  wait(12s)
  tab.press("p")
  wait(12s)

  var game = Game(:first_ice)
  game.begin()
  for _ in 0..12 * ticks_per_second { _ = game.tick(true) }

  expect game.has_room_for_all()
  for at, plate in game.sea.plates {
    shift = ice.pose_of(plate, game.sea.swell, 0.0).center - plate.outline.center
    corners = plate.outline.corners
    golden = [0, 1, 2].count(third => {
      color = color_over(tab, game, corners[third * corners.size / 3] + shift)
      color.r > color.b + 60
    })

    expect (golden >= 2) == game.places().has(at)
  }
}
