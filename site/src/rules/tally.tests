import ./samples { ewe_of }

test "a sheep in a neighbor's pen is still counted under her own farm" {
  found = count_all([
    ewe_of(:red, Farm.blue.pen),
    ewe_of(:red, Farm.red.pen),
    ewe_of(:red, Farm.red.pen),
    ewe_of(:blue, pens.outside_gate(:blue, 0.0)),
  ])

  expect found
    == [Count { penned: 2, astray: 1 }, Count {}, Count {}, Count { on_hill: 1 }, Count {}]
}

expect count_all([]) == List.filled(5, Count {})
