test "each plate that a seal would choose has that seal's face, and crumbs have no number" {
  labels = labels_for(Game.showcase())
  chosen = labels.filter_map(label => (label.at, try label.guest))

  // These are the positions of the sizes in `finished_sea`, which has 14 plates of 30 kg or more.
  expect chosen
    == [(0, :bearded), (1, :pup), (2, :ribbon), (4, :hooded), (6, :ringed), (7, :harp), (8, :pup)]
  expect labels.size == 14
}

test "a plate's number is its size" {
  // The sheet is made to bear 2,600 kg, and the number is rounded down.
  expect labels_for(Game(:great_sheet)).map(label => label.text)[0] is "2599" | "2600"
}
