// The parties that come, and the ice and weather that each one finds.
import random
import ./outline { Outline }
import ./plate { area_for }
import ./point { origin }
import ./sea { Sea, Weather }
import ./seals { Party, Seal }
import ./shapes

pub table Level | title: Str         | seconds: Int | seed: Int {
  first_ice     | "First Ice"        | 60           | 11
  mothers       | "Mothers"          | 60           | 12
  great_sheet   | "The Great Sheet"  | 90           | 13
  old_whiskers  | "Old Whiskers"     | 75           | 14
  from_nothing  | "From Nothing"     | 80           | 15
  hard_frost    | "Hard Frost"       | 65           | 16
  steep_seas    | "Steep Seas"       | 90           | 17
  whole_colony  | "The Whole Colony" | 110          | 18
}

pub fn Level.number(self) -> Int { Int(self) + 1 }

pub fn Level.next(self) -> Level? { Level.all.get(Int(self) + 1) }

pub fn Level.party(self) -> Party { Party(guests(self)) }

table guests(level: Level) -> List<Seal> {
  :first_ice    => [:pup, :pup, :pup, :pup, :pup]
  :mothers      => [:ribbon, :ribbon, :ribbon, :pup, :pup, :pup]
  :great_sheet  => [:harp, :harp, :ribbon, :ribbon, :ringed, :ringed, :ringed, :pup]
  :old_whiskers => [:bearded, :harp, :ringed, :pup]
  :from_nothing => [:hooded, :harp, :harp, :ribbon, :ringed, :pup, :pup]
  :hard_frost   => [:hooded, :hooded, :harp, :harp, :ribbon, :ringed, :ringed, :pup]
  :steep_seas   => [:bearded, :bearded, :hooded, :hooded, :ribbon]
  :whole_colony => [:bearded, :bearded, :hooded, :harp, :harp, :ribbon, :ribbon, :ringed, :ringed, :pup]
}

table weather(level: Level) -> Weather {
  :first_ice    => Weather { cold: 0.7 }
  :hard_frost   => Weather { cold: 2.2, most_kilos: 3200.0 }
  :steep_seas   => Weather { full_span: 85.0, most_kilos: 3200.0 }
  :whole_colony => Weather { most_kilos: 3800.0 }
  else          => Weather {}
}

pub fn Level.sea(self) -> Sea { Sea(weather(self), starting_ice(self), @seed) }

fn starting_ice(level: Level) -> List<Outline> {
  var rng = random.new(level.seed)
  match level {
    :first_ice => shapes.scatter(edit rng, 34, area_for(42.0))
    :great_sheet => [
      shapes.polygon(edit rng, origin, area_for(2600.0), corner_count: 9, stretch: 1.25),
    ]
    :from_nothing => shapes.scatter(edit rng, 9, area_for(6.0))
    else => shapes.scatter(edit rng, 42, area_for(38.0))
  }
}

// Pancakes of every size, as a good game might leave them.
pub fn finished_sea() -> Sea {
  sizes = [
    400, 36, 100, 22, 280, 12, 70, 160, 40, 25, 8, 110, 52, 18, 75, 28, 6, 46, 14, 84, 24, 10, 56,
    20, 5, 44, 16, 27, 7, 12,
  ]
  var rng = random.new(3)
  outlines = List.filled_by(sizes.size, at => {
    (center, area) = (shapes.sunflower(at, area_for(84.0)), area_for(F64(sizes[at])))
    stretch = 1.0 + 0.1 * rng.float()
    shapes.polygon(edit rng, center, area, corner_count: 14 + sizes[at] / 25, stretch)
  })

  Sea(Weather {}, outlines, 3, rim: 1.0)
}
