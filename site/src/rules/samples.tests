// A place, a sheep and a dog for a test to start from.
import vectors { vec2 }
import ./dog { Dog }
import ./farms { Farm }
import ./point { Point, at }
import ./sheep { Birth, Sheep }

// No wall or shepherd's call is within 25 m of here, and no wall hides a dog who's 50 m west or
// north.
pub const open_ground = at(250.0, 70.0)

// The place that's this many meters from `open_ground`.
pub fn off(east: F64, south: F64) -> Point { Point.near(open_ground.meters() + vec2(east, south)) }

pub fn ewe_of(farm: Farm, place: Point) -> Sheep {
  Sheep(Birth { farm, patch: farm.summit }, place)
}

pub fn barking_at(place: Point) -> Dog {
  var dog = Dog(place)
  dog.bark()
  dog
}
