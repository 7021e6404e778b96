// How the sheep are posed as they watch a dog, at sixty frames a second.
import math { pi }
import ../rules/brace { Brace, Name, each_dog }
import ../rules/dog { Dog }
import ../rules/farms { Farm }
import ../rules/flock { Flock }
import ../rules/looks { Looks }
import ../rules/moor { Moor }
import ../rules/orders { Orders }
import ../rules/pace { tick_seconds, ticks_per_second }
import ../rules/point { Point, at }
import ../rules/samples { off, open_ground }

const far_away = at(0.0, 0.0)
const east = vec2(1, 0)
const north = vec2(0, -1)

// A ewe who faces east on open ground. She grazes for nine seconds, and then walks for six.
data Pasture {
  moor: Moor,
  flock: Flock,
  looks: Looks,
  dogs: Brace<Dog>,
  given: Orders,
  ticks: Int = 170,
}

// One sheep in one frame. `unwatching` is how she'd be drawn if sheep never watched.
data Shot { sheep: Sheep, drawn: Fleece, unwatching: Fleece }

// Both dogs start lying down, and Cap is worked.
fn Pasture.new(cap: Point, tweed: Point = far_away, has_lamb: Bool = false) -> Pasture {
  var flock = Flock(), given = Orders()
  flock.add_ewe(:green, Farm.green.summit, open_ground, 0.0)
  if has_lamb { flock.add_lamb(0, off(0.0, 1.9), 0.3) }
  for post in [cap, tweed] {
    given.send(post)
    given.swap()
  }

  dogs = each_dog(name => Dog(given.posts.of(name).at))
  Pasture { moor: Moor(), looks: Looks(flock.sheep), flock, dogs, given }
}

// The last sheep's frames, for some ticks.
fn Pasture.film(edit self, ticks: Int) -> List<Shot> {
  var shots = List<Shot>()
  for _ in 0..ticks {
    @ticks += 1
    for name in Name.all { @dogs.of(name).step(@given.posts.of(name)) }
    @flock.step(@moor, @dogs, F64(@ticks) * tick_seconds)
    @looks.step(@flock.sheep, @moor.walls, @dogs)
    last = @flock.sheep.size - 1
    for progress in [0.0, 1.0 / 3.0, 2.0 / 3.0] {
      (sheep, time) = (@flock.sheep[last], F32((F64(@ticks) + progress) * tick_seconds))
      shots.push(Shot {
        sheep,
        drawn: Fleece.of(sheep, @looks.each[last], progress, time),
        unwatching: Fleece.of(sheep, none, progress, time),
      })
    }
  }

  shots
}

fn degrees_between(one: Vec2, other: Vec2) -> F32 {
  one.cross(other).abs().atan2(one.dot(other)) * 180 / F32(pi)
}

fn Shot.head(self) -> Vec2 { @drawn.heading.rotate(@drawn.gaze) }
fn Shot.is_unwatching(self) -> Bool { @drawn == @unwatching }
fn Shot.is_standing(self) -> Bool { @sheep.body.velocity.length() < 0.3 }

fn Shot.stares(self, way: Vec2) -> Bool {
  degrees_between(@drawn.heading, way) < 2 and @drawn.gaze == east and @drawn.at == @unwatching.at
}

fn Shot.stares_at(self, place: Point) -> Bool { @stares(@sheep.body.at.to(place).to_f32()) }

// The most that her body or her head turns from one frame to the next.
fn sharpest_turn(shots: [Shot]) -> F32 {
  var most: F32 = 0
  for k in 1..shots.size {
    most = max(most, degrees_between(shots[k - 1].drawn.heading, shots[k].drawn.heading))
    most = max(most, degrees_between(shots[k - 1].head(), shots[k].head()))
  }

  most
}

test "a ewe with her tail to Cap turns smoothly to face him, and holds her head still" {
  var pasture = Pasture(off(-each(30.0, 50.0), 0.0))
  shots = pasture.film(8 * ticks_per_second)
  expect shots[0].is_unwatching() and shots[0].drawn.heading == east
  expect shots[59..].all(shot => shot.stares(-east))
  expect sharpest_turn(shots) < 10
}

test "with Cap 51 m off, she goes on facing east and sweeping her head" {
  var pasture = Pasture(off(-51.0, 0.0))
  shots = pasture.film(8 * ticks_per_second)
  expect shots.all(shot => shot.is_unwatching() and shot.drawn.heading == east)
  expect shots.any(shot => shot.head().y > 0.4) and shots.any(shot => shot.head().y < -0.4)
}

test "she faces the nearer dog, or Cap in a tie, whichever is worked" {
  (tweed_meters, way) = each((20.0, north), (30.0, -east))
  var pasture = Pasture(off(-30.0, 0.0), off(0.0, -tweed_meters))
  _ = pasture.film(ticks_per_second)
  for _ in 0..3 {
    expect pasture.film(ticks_per_second).all(shot => shot.stares(way))
    pasture.given.swap()
  }
}

test "a ewe and her lamb turn with Tweed as he walks round them" {
  var pasture = Pasture(far_away, off(0.0, -40.0), has_lamb: each(false, true))
  pasture.given.swap()
  var shots = List<Shot>()
  for tick in 1..=8 * ticks_per_second {
    angle = -pi / 2.0 - F64(tick) * tick_seconds * 5.0 / 40.0
    pasture.given.send(Point.near(open_ground.meters() + point.direction(angle) * 40.0))
    frames = pasture.film(1)
    if tick >= ticks_per_second {
      expect pasture.dogs.tweed.stance == :walking
      expect frames.all(shot => shot.stares_at(pasture.dogs.tweed.at))
    }

    shots.append(frames)
  }

  expect degrees_between(shots[shots.size - 1].drawn.heading, north) > 50
  expect sharpest_turn(shots) < 10
}

test "when Cap gets up she runs east, and within a second she looks as if she'd never watched" {
  var pasture = Pasture(off(-20.0, 0.0))
  before = pasture.film(2 * ticks_per_second)
  expect before[119].stares(-east)
  pasture.given.send(off(-19.0, 0.0))
  after = pasture.film(2 * ticks_per_second)
  expect after.all(shot => shot.sheep.is_frightened())
  expect after[59..].all(shot => shot.is_unwatching() and shot.sheep.body.velocity.x > 1.0)
  expect sharpest_turn(before + after) < 15
}

test "a ewe who walks past a lying dog faces her way, and watches him only while she grazes" {
  cap = off(4.0, -25.0)
  var pasture = Pasture(cap), lonely = Pasture(far_away)
  shots = pasture.film(40 * ticks_per_second)
  expect shots.map(shot => shot.sheep) == lonely.film(40 * ticks_per_second).map(shot => shot.sheep)
  expect sharpest_turn(shots) < 15

  var standing = 0, walking = 0
  for k in 59..shots.size {
    last_second = shots[k - 59..k + 1]
    if last_second.all(shot => shot.is_standing()) {
      expect shots[k].stares_at(cap)
      standing += 1
    } else if not last_second.any(shot => shot.is_standing()) {
      expect shots[k].is_unwatching()
      walking += 1
    }
  }

  expect standing > 20 * 60 and walking > 8 * 60
}
