// What each seal looks like from above, as SVG paths that both the canvas and the portraits use.
// A seal faces right, and runs from -55 to 50.
import ../rules/seals { Seal }

// A part is filled, unless it has a width to be stroked at.
pub data Part { path: Text, color: Literal, width: F64 = 0.0 }

data Coat { fur: Literal, head: Literal, flippers: Literal, muzzle: Literal }

table coat(seal: Seal) -> Coat {
  :pup     => Coat { fur: "#fff3d9", head: "#fffaec", flippers: "#e3cda3", muzzle: "#d9c9ab" }
  :ringed  => Coat { fur: "#6f7f8a", head: "#83939d", flippers: "#4d5a64", muzzle: "#cfd8dc" }
  :ribbon  => Coat { fur: "#3d3434", head: "#5a4c48", flippers: "#2a2424", muzzle: "#96847b" }
  :harp    => Coat { fur: "#cbcbc4", head: "#565a64", flippers: "#8f9296", muzzle: "#8f939b" }
  :hooded  => Coat { fur: "#8f9fb2", head: "#5c6778", flippers: "#4a5464", muzzle: "#d9605a" }
  :bearded => Coat { fur: "#8a7562", head: "#a07f60", flippers: "#5f4f42", muzzle: "#d9c3a3" }
}

pub const body = "M-40 0C-40-6-22-20 2-21C18-22 28-16 35-11V11C28 16 18 22 2 21C-22 20-40 6-40 0Z"
pub const tail = "M-34-5C-42-8-50-16-57-13C-56-7-53-3-46 0C-53 3-56 7-57 13C-50 16-42 8-34 5Z"

pub const flippers =
  "M19-15C15-27 4-34-4-32C-3-25 0-20 2-15ZM19 15C15 27 4 34-4 32C-3 25 0 20 2 15Z"

pub fn silhouette() -> List<Text> { [tail, flippers, body, circle(33.0, 0.0, 16.0)] }

pub fn tail_of(seal: Seal) -> Part { Part { path: tail, color: coat(seal).flippers } }

// All but the tail, which is drawn apart so that it can wag.
pub fn parts_of(seal: Seal, is_dozing: Bool = false) -> List<Part> {
  colors = coat(seal)
  trunk: List<Part> = [
    Part { path: flippers, color: colors.flippers },
    Part { path: body, color: colors.flippers, width: 2.2 },
    Part { path: body, color: colors.fur },
  ]
  trunk + markings(seal) + face(seal, is_dozing)
}

fn markings(seal: Seal) -> List<Part> {
  match seal {
    :pup => [Part { path: "M-12-9l6 2M-20 3l6 0M-2 9l6-1M4-5l6 1", color: "#e9d6b0", width: 1.8 }]
    :ringed => [Part { path: spots(2.8), color: "#d5dfe4", width: 1.3 }]
    :ribbon => [
      Part {
        path: "M-21-12Q-26 0-21 12M15-17Q9 0 15 17M-9-17Q-3-7 6-18M-9 17Q-3 7 6 18",
        color: "#f5ecd8",
        width: 4.6,
      },
    ]
    :harp => [Part { path: "M-24-7Q-8-18 12-2V2Q-8 18-24 7", color: "#43464f", width: 6.0 }]
    :hooded => [Part { path: spots(3.0), color: "#394150" }]
    :bearded => [Part { path: "M11-14Q7 0 11 14M4-11Q1 0 4 11", color: "#705e4e", width: 1.4 }]
  }
}

fn spots(radius: F64) -> Text {
  places = [
    (-25.0, 2.0), (-16.0, -7.0), (-13.0, 8.0), (-5.0, -1.0), (-2.0, -13.0), (1.0, 12.0),
    (9.0, -5.0),
  ]
  places.map(((x, y)) => circle(x, y, radius)).join("")
}

pub fn face(seal: Seal, is_dozing: Bool) -> List<Part> {
  colors = coat(seal)
  whiskers = if seal == :bearded {
    "M44-6Q46-16 41-23M45-6Q50-15 48-22M46-5Q54-11 54-18M44 6Q46 16 41 23M45 6Q50 15 48 22M46 5Q54 11 54 18"
  } else {
    "M43-7L43-19M45-6L49-17M43 7L43 19M45 6L49 17"
  }

  head: List<Part> = [
    Part { path: circle(33.0, 0.0, 16.8), color: colors.flippers },
    Part { path: circle(33.0, 0.0, 15.8), color: colors.head },
    Part { path: circle(43.0, -3.6, 4.8) + circle(43.0, 3.6, 4.8), color: colors.muzzle },
    Part { path: whiskers, color: if seal == :pup { "#9a8a6c" } else { "#f4efe6" }, width: 0.8 },
    Part { path: "M39-3.2Q37.5 0 39 3.2Q42 2 43 0Q42-2 39-3.2Z", color: "#16131a" },
  ]
  head + eyes(is_dozing)
}

fn eyes(is_dozing: Bool) -> List<Part> {
  if is_dozing {
    return [
      Part { path: "M33-10.5Q37-7.5 33-4.5M33 10.5Q37 7.5 33 4.5", color: "#16131a", width: 1.6 },
    ]
  }

  [
    Part { path: circle(33.5, -7.5, 3.4) + circle(33.5, 7.5, 3.4), color: "#0d0b10" },
    Part { path: circle(32.4, -8.4, 1.1) + circle(32.4, 6.6, 1.1), color: "#ffffff" },
  ]
}

fn circle(x: F64, y: F64, radius: F64) -> Text {
  "M{x - radius} {y}a{radius} {radius} 0 1 0 {2.0 * radius} 0a{radius} {radius} 0 1 0 {-2.0 * radius} 0Z"
}
