import test_tabs { BrowserTab, TestColor, css, wait }
import ./drawing/camera { Camera }
import ./drawing/ice
import ./drawing/swimmers
import ./rules/game { Game }
import ./rules/levels { Level }
import ./rules/plate { Plate }
import ./rules/point { Point }
import ./rules/sea { ticks_per_second }
import ./rules/season
import ./rules/thin_ice
import ./visits {
  begin_crowded, begin_level, begin_season, first_level, follow_the_hint, open_season, visit,
}

with test_tabs

// A level played without a page, for these seconds of calm and then of swell.
fn played(level: Level, calm: Int, swell: Int) -> Game {
  var game = Game(level)
  game.begin()
  for tick in 0..(calm + swell) * ticks_per_second {
    _ = game.tick(tick >= calm * ticks_per_second)
  }

  game
}

fn camera_over(tab: BrowserTab, plates: [Plate]) -> Camera {
  box = tab.bounding_box(css("#pool"))
  half = point(box.width, box.height) / 2.0
  Camera.fitting(Rect { center: point(box.x, box.y) + half, half }, plates)
}

fn color_over(tab: BrowserTab, camera: Camera, spot: Point) -> TestColor {
  pixel = camera.center + spot * camera.zoom
  tab.color_at(css("canvas"), pixel.x, pixel.y)
}

// Whether at least two of three corners are gold, since something may lie over one. `center` is
// where the plate is drawn.
fn has_gold_ring(tab: BrowserTab, camera: Camera, plate: Plate, center: Point) -> Bool {
  corners = plate.outline.corners
  golden = [0, 1, 2].count(third => {
    corner = corners[third * corners.size / 3]
    color = color_over(tab, camera, center + corner - plate.outline.center)
    color.r > color.b + 60
  })

  golden >= 2
}

test "the panel and the canvas show each pup on the plate that the rules give it" {
  set_time_limit(180s)

  tab = first_level()
  tab.key_down("space")
  wait(74s)
  game = played(:first_ice, calm: 0, swell: 74)

  // Worked out afresh: pups all weigh 30 kg, so they take the five smallest pancakes of that size.
  pancakes = game.sea.plates.filter(plate => plate.is_pancake() and plate.kilos() >= 30)
  chosen = pancakes.sorted_by(plate => plate.kilos())[..5]
  expect tab.texts(css(".place")) == chosen.map(plate => "{plate.kilos()} kg pancake")
  least = chosen.map(plate => plate.outline.roundness()).min() else panic("none was chosen")
  expect tab.texts(css(".goals small")) == ["(least {(100.0 * least).floor().to_fixed(0)}%)"]
  expect tab.attribute(css("canvas"), "aria-label")
    == "A cold sea with {game.sea.plates.size} plates of ice"

  // A pup's fur is warm, and ice is cold. Both are far paler than the water, and a pancake is
  // white.
  camera = camera_over(tab, game.sea.plates)
  for plate in game.sea.plates {
    color = color_over(tab, camera, plate.outline.center)
    expect color.g > 140 and (color.r > color.b) == chosen.any(other => other.id == plate.id)
    if plate.is_pancake() { expect color.r > 190 }
  }

  expect tab.color_at(css("canvas"), 10.0, 590.0).g < 70

  // There was no time to spare, and the stars are saved though nobody called the party in.
  is_round = least >= 0.9
  expect tab.count(css(".goals .won")) == (if is_round { 2 } else { 1 })
  expect tab.count(css(".goals .won:last-child")) == 0
  tab.reload()
  expect tab.is_visible(if is_round { "2 of 24 stars" } else { "1 of 24 stars" })
}

test "during play, gold rings go round the chosen plates and no others" {
  set_time_limit(120s)

  // The pause holds the ice still while the camera settles.
  tab = first_level()
  tab.key_down("space")
  wait(12s)
  tab.press("p")
  wait(12s)

  game = played(:first_ice, calm: 0, swell: 12)
  expect game.has_room_for_all()
  camera = camera_over(tab, game.sea.plates)
  for at, plate in game.sea.plates {
    center = ice.pose_of(plate, game.sea.swell, 0.0).center
    expect has_gold_ring(tab, camera, plate, center) == game.places().has(at)
  }
}

// How a kind of seal should look on the page. `fur` and `head` are the colors in the middle of its
// back and on its brow.
data Look { name: Text, kilos: Int, fur: (Int, Int, Int), head: (Int, Int, Int) }

const hooded = Look { name: "Hooded seal", kilos: 240, fur: (143, 159, 178), head: (92, 103, 120) }
const harp = Look { name: "Harp seal", kilos: 140, fur: (203, 203, 196), head: (86, 90, 100) }
const ribbon = Look { name: "Ribbon seal", kilos: 90, fur: (61, 52, 52), head: (90, 76, 72) }
const ringed = Look { name: "Ringed seal", kilos: 60, fur: (111, 127, 138), head: (131, 147, 157) }
const pup = Look { name: "Pup", kilos: 30, fur: (255, 243, 217), head: (255, 250, 236) }

const mixed_party: List<Look> = [hooded, harp, harp, ribbon, ringed, pup, pup]

// The brief's rule, worked out afresh.
fn plates_for(party: [Look], game: Game) -> List<Plate?> {
  var free = game.sea.plates.filter(plate => plate.is_pancake()).sorted_by(plate => plate.kilos())
  party.map(seal => free.remove(try free.find_where(plate => plate.kilos() >= seal.kilos)))
}

fn is_like(color: TestColor, wanted: (Int, Int, Int)) -> Bool {
  (red, green, blue) = wanted
  (color.r - red).abs() + (color.g - green).abs() + (color.b - blue).abs() <= 15
}

fn rows_of(plates: [Plate?], unplaced: Str) -> List<Text> {
  plates.map(plate => plate.map(chosen => "{chosen.kilos()} kg pancake") else unplaced)
}

test "in a mixed party, the panel and the canvas give each seal its own plate" {
  set_time_limit(240s)

  tab = begin_level(5)
  wait(15s)
  tab.key_down("space")
  wait(79s)
  game = played(:from_nothing, calm: 15, swell: 79)
  chosen = plates_for(mixed_party, game)

  // The order of choosing matters here: the pups would take the ribbon seal's plate if they could.
  expect chosen.map(plate => plate is not none) == [false, false, false, true, true, true, true]
  expect (chosen[3]?.kilos() else 0) < (chosen[5]?.kilos() else 0)

  expect tab.texts(css(".name")) == mixed_party.map(seal => seal.name)
  expect tab.texts(css(".weight")) == mixed_party.map(seal => "{seal.kilos} kg")
  expect tab.texts(css(".place")) == rows_of(chosen, "left swimming")
  expect tab.texts(css(".placed .name")) == ["Ribbon seal", "Ringed seal", "Pup", "Pup"]
  expect tab.is_visible("3 seals are still swimming") and tab.count(css(".goals .won")) == 0

  camera = camera_over(tab, game.sea.plates)
  for plate in game.sea.plates {
    color = color_over(tab, camera, plate.outline.center)
    resting = chosen.find_where(other => other?.id == plate.id).map(turn => mixed_party[turn].name)
    expect mixed_party.first_where(seal => is_like(color, seal.fur))?.name == resting
  }
}

test "during play, a mixed party's places have their own seals' faces" {
  set_time_limit(180s)

  tab = begin_level(5)
  wait(25s)
  tab.key_down("space")
  wait(25s)
  tab.press("p")
  wait(12s)
  game = played(:from_nothing, calm: 25, swell: 25)
  chosen = plates_for(mixed_party, game)
  expect chosen.map(plate => plate is not none) == [false, true, true, true, true, true, true]

  expect tab.texts(css(".place")) == rows_of(chosen, "no place yet")
  camera = camera_over(tab, game.sea.plates)
  for turn, seal in mixed_party {
    plate = chosen[turn] else continue
    brow = ice.pose_of(plate, game.sea.swell, 0.0).center - point(0.0, 9.5)
    expect is_like(color_over(tab, camera, brow), seal.head)
  }
}

test "in a season, each seal lies on its own plate, and gold rings go round free ones" {
  set_time_limit(240s)

  tab = begin_season(42)
  wait(12s)
  tab.key_down("space")
  wait(33s)
  tab.press("p")
  wait(12s)
  game = season.played(42, calm: 12, swell: 33)

  // A seal takes a moment to reach its plate, so none may have just slipped.
  expect game.colony == season.played(42, calm: 12, swell: 31).colony
  (plates, swell, camera) = (game.sea.plates, game.sea.swell, camera_over(tab, game.sea.plates))
  looks = [ringed, ringed, pup]
  expect game.colony.guests.map(guest => guest.seal.kilos) == looks.map(seal => seal.kilos)

  for plate in plates {
    center = ice.pose_of(plate, swell, 0.0).center
    resting = game.colony.guests.find_where(guest => guest.plate() == plate.id)
    if resting is some(at) {
      expect is_like(color_over(tab, camera, center), looks[at].fur)
    }

    is_chosen = game.prospects().any(fate => fate is :resting(berth) and berth.plate == plate.id)
    expect has_gold_ring(tab, camera, plate, center) == is_chosen
    expect not (is_chosen and resting is not none)
  }
}

// The colors at even steps along a line on the sea.
fn colors_along(
  tab: BrowserTab,
  camera: Camera,
  from: Point,
  to: Point,
  count: Int,
) -> List<TestColor> {
  List.filled_by(count, step => color_over(tab, camera, from.mix(to, F64(step) / F64(count))))
}

// Whether dark and pale take turns just inside its rim.
fn is_dashed(tab: BrowserTab, camera: Camera, plate: Plate, center: Point) -> Bool {
  ring = plate.outline.corners.map(corner => center + (corner - plate.outline.center) * 0.88)
  colors = List
    .filled_by(ring.size, at => colors_along(tab, camera, ring[at], ring[(at + 1) % ring.size], 2))
    .flat_map(it => it)
  dark = colors.count(color => color.g < 150)
  colors.size / 4 < dark < colors.size * 3 / 4
}

const dark_tag = (6, 26, 40)
const amber_tag = (255, 160, 30)
const red_tag = (196, 20, 28)

test "tags are amber or red on thin ice, and dashed rings go round the spares and no other free plate" {
  set_time_limit(240s)

  tab = begin_crowded(29)
  wait(2s)
  tab.press("p")
  if each(false, true) { tab.resize(320, 568) }
  wait(12s)
  game = thin_ice.crowded(29, seconds: 2)
  (plates, camera) = (game.sea.plates, camera_over(tab, game.sea.plates))

  // The panel's test has these seals' plates and spares.
  grounds = [amber_tag, dark_tag, amber_tag, red_tag, dark_tag]
  var dashed = List<Int>()
  for plate in plates {
    center = ice.pose_of(plate, game.sea.swell, 0.0).center
    if game.colony.guests.find_where(guest => guest.plate() == plate.id) is some(at) {
      em = max(11.0 / camera.zoom, 11.0)
      tag = center + point(0.0, 44.0 * swimmers.size_of(game.colony.guests[at].seal) + 0.6 * em)
      colors = colors_along(tab, camera, tag - point(em, 0.0), tag + point(em, 0.0), 16)
      expect [dark_tag, amber_tag, red_tag].filter(
        ground => colors.any(color => is_like(color, ground))
      ) == [grounds[at]]
    } else if plate.is_pancake() and plate.kilos() >= 30 and is_dashed(tab, camera, plate, center) {
      dashed.push(plate.kilos())
    }
  }

  expect dashed.sorted() == [44, 60]
}

// test/tags.mjs checks that no warning is ever hidden, and this that one stays by its seal.
test "on a phone held sideways, a red tag that the hint would cover stands just above it" {
  set_time_limit(240s)

  tab = visit(568, 320)
  tab.set_frame_rate(5)
  open_season(tab, 4)
  tab.click("Begin")
  for _ in 0..201 { follow_the_hint(tab, pace: 400ms) }

  // The harp seal lies at the hint's top edge, 369 pixels from the left.
  above = tab.bounding_box(css(".hint")).y - 2.5
  expect [330.0, 355.0, 383.0, 408.0].map(
    x => is_like(tab.color_at(css("canvas"), x, above), red_tag)
  ) == [false, true, true, false]
}
