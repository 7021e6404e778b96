import ./point { at }
import ./samples { barking_at, ewe_of }
import ./shepherding { alone, far_dog }

fn lamb(farm: Farm, place: Point) -> Sheep {
  Sheep(Birth { farm, patch: farm.summit, mother: 0 }, place)
}

fn after(start: Sheep, seconds: u8, dog: Dog, mother: Point? = none) -> Sheep {
  moor = Moor()
  var sheep = start
  for tick in 0..Int(seconds) * ticks_per_second {
    sheep = sheep.next(moor, alone(dog), mother, Company {}, F64(tick) / F64(ticks_per_second))
  }

  sheep
}

test "a ewe runs from a dog, though he's between her and home" {
  ran = after(ewe_of(:green, at(330.0, 100.0)), 3, barking_at(at(330.0, 90.0)))
  expect ran.is_frightened() and ran.body.at.y > 112_000
}

test "a ewe ignores a dog who barks just behind a wall" {
  sheltered = ewe_of(:blue, at(282.0, 123.0))
  expect after(sheltered, 1, barking_at(at(282.0, 117.0))) == after(sheltered, 1, far_dog())
}

test "a ewe who has had a fright makes for home faster than one who's grazing" {
  grazing = ewe_of(:red, at(200.0, 70.0))
  hurried = Sheep { ..grazing, fear: fright + 10 }
  expect 180_000 < after(grazing, 20, far_dog()).body.at.x < 195_000
  expect after(hurried, 20, far_dog()).body.at.x < 135_000
}

test "a lamb runs to its mother, even right past the dog and away from home" {
  mother = at(330.0, 110.0)
  followed = after(lamb(:green, at(330.0, 80.0)), 5, barking_at(at(331.0, 95.0)), mother)
  expect followed.is_frightened() and followed.body.at.is_within(3, mother)
}

test "a lamb whose mother is behind a wall goes home like any other sheep" {
  expect after(lamb(:blue, at(282.0, 123.0)), 1, far_dog(), at(282.0, 117.0)).intent == :go_home
}

test "a lamb leaves its own pen for a mother that it sees through the gate" {
  mother = pens.outside_gate(:red, 20.0)
  expect after(lamb(:red, Farm.red.pen), 6, far_dog(), mother).body.at.is_within(3, mother)
}

test "a ewe at her own gate walks in, and the dog can't chase her out" {
  farm = each(Farm.all)
  penned = after(ewe_of(farm, pens.outside_gate(farm, 10.0)), 6, far_dog())
  expect penned.is_in_own_pen() and penned.intent == :settle
  expect after(penned, 10, barking_at(farm.pen)).is_in_own_pen()
}

test "a ewe walks out of another farm's pen" {
  expect pens.pen_at(after(ewe_of(:blue, Farm.red.pen), 10, far_dog()).body.at) is none
}
