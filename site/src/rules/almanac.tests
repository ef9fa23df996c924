test parse_number {
  "1"                       => 1
  "9999"                    => 9999
  " 042 "                   => 42
  "0"                       => none
  "10000"                   => none
  "4.5"                     => none
  "abc"                     => none
  ""                        => none
  "-4"                      => none
  "4 2"                     => none
  "1e3"                     => none
  "99999999999999999999999" => none
}

fn kilos_of(party: Party) -> Int { party.seals.sum(seal => seal.kilos) }

test "every season's first party weighs 150 kg" {
  set_time_limit(120s)

  for number in 1..=last_season { expect kilos_of(party(number, 1)) == 150 }
}

test "a party has two to six seals, however late it comes" (number: SeasonNumber, late: u32) {
  for party_number in [1, 2, 5, 20, 1 + Int(late)] {
    expect 2 <= party(number, party_number).seals.size <= 6
  }
}

test "later parties tend to be heavier, and come in every size and kind" {
  var sizes = Set<Int>(), kinds = Set<Seal>(), last_total = 0
  for party_number in 1..=20 {
    parties = List.filled_by(20, at => party(at + 1, party_number))
    expect parties.sum(kilos_of) > last_total
    last_total = parties.sum(kilos_of)
    for it in parties {
      sizes.add(it.seals.size)
      for seal in it.seals { kinds.add(seal) }
    }
  }

  expect sizes.size == 5 and kinds.size == Seal.all.size
}

test "a season always starts with the same ice, and the next one with other ice" {
  expect starting_sea(42).plates == starting_sea(42).plates
  expect starting_sea(42).plates[0].outline != starting_sea(43).plates[0].outline
}
