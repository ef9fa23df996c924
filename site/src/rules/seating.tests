fn pancakes(sizes: [Int]) -> List<Raft> { sizes.map(kilos => Raft { kilos, is_pancake: true }) }

test "each seal takes the smallest pancake that bears it" {
  expect seat(Party([:pup, :harp]), pancakes([400, 29, 150, 30, 139])) == [2, 3]
}

test "the heavier seal gets the only pancake, wherever it stood in the list" {
  party = Party([:pup, :ringed])
  expect party.seals == [:ringed, :pup]
  expect seat(party, pancakes([70])) == [0, none]
}

test "a seal that's too heavy for everything doesn't hold up the rest" {
  expect seat(Party([:bearded, :pup]), pancakes([70])) == [none, 0]
}

test "twins get a pancake each, and a third gets none" {
  expect seat(Party([:pup, :pup, :pup]), pancakes([40, 40])) == [0, 1, none]
}

test "a jagged plate bears nobody, and nor does open water" {
  expect seat(Party([:pup]), [Raft { kilos: 900, is_pancake: false }]) == [none]
  expect seat(Party([:pup]), []) == [none]
  expect seat(Party([]), pancakes([40])).is_empty()
}

// Tries every way of sharing the pancakes out.
fn most_that_fit(seals: [Seal], sizes: [Int]) -> Int {
  seal = seals.first() else return 0
  var most = most_that_fit(seals[1..], sizes)
  for at, size in sizes {
    if size >= seal.kilos {
      most = max(most, 1 + most_that_fit(seals[1..], sizes[..at] + sizes[at + 1..]))
    }
  }

  most
}

type Kilos = Int where 0 <= it <= 400

test "no other sharing would seat more seals" (seals: List<Seal>, sizes: List<Kilos>) {
  few_seals = seals[..min(seals.size, 5)]
  few_sizes = sizes[..min(sizes.size, 6)].map(size => Int(size))
  places = seat(Party(few_seals), pancakes(few_sizes))
  expect places.count(place => place is not none) == most_that_fit(few_seals, few_sizes)
}
