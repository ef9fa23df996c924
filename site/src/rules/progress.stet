// The most stars that have been won on each level, which the browser keeps.
import json { Json }
import ./levels { Level }

pub type StarCount = Int where 0 <= it <= 3

// The keys are the levels' names.
pub data Progress { stars: Map<Text, StarCount> = Map() }
pub Progress is Json

pub fn Progress.best(self, level: Level) -> Int { @stars.get(level.name) else 0 }

pub fn Progress.record(edit self, level: Level, stars: StarCount) {
  claim @best(level) == max(old @best(level), stars)
  claim every other: Level { other == level or @best(other) == old @best(other) }

  if stars > @best(level) { @stars[level.name] = stars }
}

// The first level that hasn't been won, or else the first that has a star left to win.
pub fn Progress.level_to_play(self) -> Level {
  unwon = Level.all.first_where(level => @best(level) == 0)
  unwon else Level.all.first_where(level => @best(level) < 3) else :first_ice
}

expect Progress {}.level_to_play() == :first_ice

expect Progress { stars: Map.of(["first_ice", "great_sheet"], name => (name, 1)) }.level_to_play()
  == :mothers

expect Progress {
  stars: Map.of(Level.all, level => (level.name, if level == :hard_frost { 2 } else { 3 })),
}.level_to_play() == :hard_frost
