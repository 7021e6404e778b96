import ./point { Point }
import ./sheep { Birth }

fn ewe(farm: Farm, place: Point) -> Sheep { Sheep(Birth { farm, patch: farm.summit }, place) }

test "a sheep in a neighbor's pen is still counted under her own farm" {
  found = count_all([
    ewe(:red, Farm.blue.pen),
    ewe(:red, Farm.red.pen),
    ewe(:red, Farm.red.pen),
    ewe(:blue, pens.outside_gate(:blue, 0.0)),
  ])

  expect found
    == [Count { penned: 2, astray: 1 }, Count {}, Count {}, Count { on_hill: 1 }, Count {}]
}

expect count_all([]) == List.filled(5, Count {})
