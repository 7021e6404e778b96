// How sheep behave with two dogs on the moor.
import ./dawn
import ./dog { Dog, Post }
import ./farms { Farm }
import ./flock { Flock }
import ./mind { Fear }
import ./moor { Moor }
import ./pace { tick_seconds, ticks_per_second }
import ./samples { barking_at, off, open_ground }
import ./sheep { Sheep }
import ./shepherding { alone, far_dog }
import ./walls

fn standing_at(place: Point) -> Dog {
  var dog = barking_at(place)
  while dog.stance != :walking { dog.step(Post { at: place }) }
  dog
}

fn standing_off(east: F64, south: F64) -> Dog { standing_at(off(east, south)) }

fn ewes_at(places: [Point]) -> Flock {
  var flock = Flock()
  for place in places { flock.add_ewe(:green, Farm.green.summit, place, 0.5) }
  flock
}

// The flock after each tick. Every test that uses this also tries the dogs changed over.
fn course(start: Flock, one: Dog, other: Dog, ticks: u8) -> List<List<Sheep>> {
  moor = Moor()
  var flock = start, changed_over = copy start, states = List<List<Sheep>>()
  for tick in 0..ticks {
    flock.step(moor, Brace { cap: one, tweed: other }, F64(tick) * tick_seconds)
    changed_over.step(moor, Brace { cap: other, tweed: one }, F64(tick) * tick_seconds)
    expect steps_and_fear(changed_over.sheep) == steps_and_fear(flock.sheep)
    states.push(flock.sheep)
  }

  states
}

fn steps_and_fear(flock: [Sheep]) -> List<(Point, Vector, Fear)> {
  flock.map(one => (one.body.at, one.body.velocity, one.fear))
}

fn lone_ewe(one: Dog, other: Dog) -> List<Sheep> {
  course(ewes_at([open_ground]), one, other, 40).map(flock => flock[0])
}

test "with one dog to the west and one to the south, a ewe goes as far north as east" {
  ran = lone_ewe(standing_off(-20.0, 0.0), standing_off(0.0, 20.0))[39].body.at
  expect ran.x - open_ground.x > 4000 and ran.x - open_ground.x == open_ground.y - ran.y
}

test "a ewe gives way more to the dog who presses harder" {
  between = open_ground.to(lone_ewe(standing_off(-10.0, 0.0), standing_off(25.0, 0.0))[19].body.at)
  expect between.x > 1.0 and between.y == 0.0
  aslant = open_ground.to(lone_ewe(standing_off(-10.0, 0.0), standing_off(0.0, 25.0))[19].body.at)
  expect aslant.x > -aslant.y * 1.5 and -aslant.y > 1.0
}

test "a ewe between two dogs who balance is frightened, and stays there" {
  (east, south) = each((20.0, 0.0), (0.0, 17.0), (12.345, -6.789))
  for ewe in lone_ewe(standing_off(-east, -south), standing_off(east, south)) {
    expect ewe.is_frightened() and ewe.body.at == open_ground
  }
}

test "ewes between two dogs who balance still crowd together" {
  pair = ewes_at([at(250.0, 66.0), at(250.0, 74.0)])
  crowded = course(pair, standing_off(-20.0, 0.0), standing_off(20.0, 0.0), 60)[59]
  expect crowded[0].body.at.is_within(3, crowded[1].body.at)
  expect crowded.all(one => one.body.at.x == open_ground.x)
}

test "two dogs on one spot are just like one" {
  dog = standing_off(-20.0, each(0.0, 7.3))
  expect steps_and_fear(lone_ewe(dog, dog)) == steps_and_fear(lone_ewe(dog, far_dog()))
}

test "a dog who barks behind a wall is nothing to a ewe who flees from the other, or to her lamb" {
  (moor, start) = (Moor(), at(282.0, 124.0))
  (seen, hidden) = (standing_at(at(262.0, 124.0)), barking_at(at(282.0, 113.0)))
  var flock = ewes_at([start])
  flock.add_lamb(0, at(278.0, 127.0), 0.5)
  with_both = course(flock, seen, hidden, 20)
  expect with_both == course(flock, seen, far_dog(), 20)
  for k, both in with_both {
    expect both.all(one => not walls.is_clear(moor.walls, one.body.at, hidden.at))
    expect both[0].intent is :flee(_) and both[1].intent is :follow_mother(_)
    expect k == 0 or both[0].body.at.x > with_both[k - 1][0].body.at.x
  }

  // He comes over the wall, and barks between the lamb and its mother.
  over_the_wall = course(flock, seen, barking_at(at(279.0, 126.0)), 60)
  for both in over_the_wall {
    expect both[1].intent is :follow_mother(_) and both[1].is_frightened()
  }

  expect over_the_wall[0][0].intent is :flee_both(_, _)
  (ewe, lamb) = (over_the_wall[59][0].body.at, over_the_wall[59][1].body.at)
  expect not ewe.is_within(12, start) and lamb.is_within(5, ewe)
}

// The figures are recorded, so any change to a sheep's step or fear shows here.
test "a flock that minds just one dog takes its recorded steps, whichever dog that is" {
  (moor, name) = (Moor(), each(Name.all))
  var flock = dawn.scatter(moor, 1, 40), dogs = alone(far_dog())
  dogs.of(name) = Dog(at(187.0, 108.0))
  for tick in 0..10 * ticks_per_second {
    if tick % 50 == 0 { dogs.of(name).bark() }
    dogs.of(name).step(Post { at: at(60.0 + F64(tick), 150.0) })
    flock.step(moor, dogs, F64(tick) * tick_seconds)
  }

  expect flock.sheep.sum(one => Int(one.body.at.x)) == 49_961_622
  expect flock.sheep.sum(one => Int(one.body.at.y)) == 29_652_668
  expect flock.sheep.sum(one => Int(one.fear)) == 10_925
}
