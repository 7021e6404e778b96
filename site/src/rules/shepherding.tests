// Plain ways for a test to work the dogs.
import vectors { vec2 }
import ./brace { Brace }
import ./day { Day }
import ./dog { Dog, Post }
import ./farms { Farm }
import ./orders { Orders }
import ./point { Point, at }
import ./trods { Trods }

// This one is beyond the boundary, where no sheep can see him.
pub fn far_dog() -> Dog { Dog(at(0.0, 0.0)) }

pub fn alone(dog: Dog) -> Brace<Dog> { Brace { cap: dog, tweed: far_dog() } }

// The posts that a player gives who has sent Cap here, and has never swapped.
pub fn cap_to(goal: Point) -> Brace<Post> {
  var given = Orders()
  given.send(goal)
  given.posts
}

pub fn ways_to_pen(today: Day, farm: Farm) -> Trods {
  Trods.toward(farm.pen, trods.going(today.moor.walls))
}

// A place behind whichever of a farm's sheep is farthest from its pen, until they're all in or the
// sun has set. It's rounded to two meters, so that a page can be given the very same place.
pub fn next_goal(today: Day, farm: Farm, to_pen: Trods) -> Point? {
  if today.phase() != :gathering { return none }
  loose = today.flock.sheep.filter(one => one.birth.farm == farm and not one.is_in_own_pen())
  last = try loose.max_by(one => farm.pen.to(one.body.at).length())
  way = to_pen.way_from(last.body.at) else vec2(0.0, 0.0)
  Point.near((last.body.at.meters() - way * 5.0).map(meters => (meters / 2.0).round() * 2.0))
}

// Adds some numbers to a checksum of all that has happened.
pub fn stirred(sum: Int, numbers: [Int]) -> Int {
  var total = sum
  for number in numbers { total = (total * 31 + number) % 1_000_000_007 }
  total
}
