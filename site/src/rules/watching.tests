// Which dog a sheep picks to watch. looks.tests has how she turns to him.
import vectors { vec2 }
import ./body { Body }
import ./farms { Farm }
import ./layout
import ./mind { fright }
import ./pens
import ./point { at }
import ./samples { ewe_of, off, open_ground }
import ./shepherding { far_dog }

fn lying_off(east: F64, south: F64) -> Dog { Dog(off(east, south)) }

fn watched(one: Sheep, cap: Dog, tweed: Dog = far_dog()) -> Name? {
  dog_watched_by(one, layout.all_walls(), Brace { cap, tweed })
}

test "a standing ewe watches either dog at 50 m, and no farther" {
  ewe = ewe_of(:green, open_ground)
  expect watched(ewe, lying_off(-50.0, 0.0)) == Name.cap
  expect watched(ewe, far_dog(), lying_off(-30.0, -40.0)) == Name.tweed
  expect watched(ewe, lying_off(-50.001, 0.0), lying_off(-30.0, -40.001)) is none
}

test "she watches the nearer, and Cap in a tie" {
  (ewe, west) = (ewe_of(:green, open_ground), lying_off(-30.0, 0.0))
  expect watched(ewe, west, lying_off(0.0, -29.999)) == Name.tweed
  expect watched(ewe, west, lying_off(0.0, -30.0)) == Name.cap
  expect watched(ewe, west, lying_off(-18.0, -24.0)) == Name.cap
}

test "she doesn't watch at 0.3 m a second, or once she's frightened" {
  (ewe, dog) = (ewe_of(:green, open_ground), lying_off(-30.0, 0.0))
  for (speed, expected) in [(0.299, some(Name.cap)), (0.3, none)] {
    expect watched(Sheep { ..ewe, body: Body { ..ewe.body, velocity: vec2(0.0, speed) } }, dog)
      == expected
  }

  expect watched(Sheep { ..ewe, fear: fright - 1 }, dog) == Name.cap
  expect watched(Sheep { ..ewe, fear: fright }, dog) is none
}

test "she doesn't watch a dog behind a wall, though he's the nearer" {
  (ewe, hidden, seen) =
    (ewe_of(:green, at(282.0, 124.0)), Dog(at(282.0, 113.0)), Dog(at(282.0, 160.0)))
  expect watched(ewe, hidden) is none
  expect watched(ewe, hidden, seen) == Name.tweed and watched(ewe, seen, hidden) == Name.cap
}

test "in a pen she watches a dog who's inside or in line with the gate, and no other" {
  farm = each(Farm.all)
  ewe = ewe_of(:green, farm.pen)
  expect watched(ewe, Dog(pens.around(farm, 2.0, 15.0))) == Name.cap
  expect watched(ewe, Dog(pens.outside_gate(farm, 10.0))) == Name.cap
  expect watched(ewe, Dog(pens.around(farm, 2.0, 25.0))) is none
}
