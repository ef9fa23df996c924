import ../rules/season { pancakes, season_on }

test "each plate that a seal would choose has that seal's face, and crumbs have no number" {
  labels = level_labels(Game.showcase())
  chosen = labels.filter_map(label => (label.at, try label.guest))

  // These are the positions of the sizes in `finished_sea`, which has 14 plates of 30 kg or more.
  expect chosen
    == [(0, :bearded), (1, :pup), (2, :ribbon), (4, :hooded), (6, :ringed), (7, :harp), (8, :pup)]
  expect labels.size == 14
}

test "a plate's number is its size" {
  // The sheet is made to bear 2,600 kg, and the number is rounded down.
  expect level_labels(Game(:great_sheet)).map(label => label.text)[0] is "2599" | "2600"
}

test "in a season, only free plates have numbers and rings, and a snug place is marked" {
  season = season_on(pancakes([95, 136, 135, 30, 29]), [[:ringed]], next: [:ribbon, :ribbon])
  expect season_labels(season) == [
    Label { at: 1, text: "136", guest: :ribbon },
    Label { at: 2, text: "135", guest: :ribbon, is_snug: true },
    Label { at: 3, text: "30", guest: none },
  ]
}

test "two seals with one free pancake between them show one gold ring" {
  season = season_on(pancakes([95, 135]), [[:ringed]], next: [:ribbon, :ribbon])
  expect season_labels(season) == [Label { at: 1, text: "135", guest: :ribbon, is_snug: true }]
}
