// Which dog a sheep lifts her head to watch.
import ./brace { Brace, Name }
import ./dog { Dog }
import ./point { Point }
import ./sheep { Sheep }
import ./walls { Wall, is_clear, stand_between }

const watching_meters = 50

// In meters a second. A sheep who's slower than this is standing.
const walking_speed = 0.3

spec fn could_watch(one: Sheep, stone: [Wall], dog: Dog) -> Bool {
  not one.is_frightened()
    and one.body.velocity.length() < 0.3
    and one.body.at.is_within(50, dog.at)
    and not stand_between(stone, one.body.at, dog.at)
}

spec fn is_nearer(place: Point, other: Point, eye: Point) -> Bool {
  (place.x - eye.x) * (place.x - eye.x) + (place.y - eye.y) * (place.y - eye.y)
    < (other.x - eye.x) * (other.x - eye.x) + (other.y - eye.y) * (other.y - eye.y)
}

pub fn dog_watched_by(one: Sheep, stone: [Wall], dogs: Brace<Dog>) -> Name? {
  claim match (could_watch(one, stone, dogs.cap), could_watch(one, stone, dogs.tweed)) {
    (false, false) => result is none
    (true, false) => result == Name.cap
    (false, true) => result == Name.tweed
    (true, true) =>
      result == (if is_nearer(dogs.tweed.at, dogs.cap.at, one.body.at) { Name.tweed } else { :cap })
  }

  // No sheep stares as she walks or runs, and none gives away a dog whom a wall hides. The claim
  // above covers these, but by way of `could_watch`. They're kept since a slip there can't reach
  // them.
  claim if one.is_frightened() or one.body.velocity.length() >= 0.3 { result is none }
  claim if result is some(name) { not stand_between(stone, one.body.at, dogs.of(name).at) }

  is_standing = one.body.velocity.length() < walking_speed
  if one.is_frightened() or not is_standing { return none }
  eye = one.body.at
  is_tweed_nearer = eye.square_to(dogs.tweed.at) < eye.square_to(dogs.cap.at)
  nearer = if is_tweed_nearer { Name.tweed } else { :cap }
  if is_in_view(stone, eye, dogs.of(nearer).at) { return nearer }
  if is_in_view(stone, eye, dogs.of(nearer.other()).at) { nearer.other() } else { none }
}

fn is_in_view(stone: [Wall], eye: Point, place: Point) -> Bool {
  eye.is_within(watching_meters, place) and is_clear(stone, eye, place)
}
