// How a watching sheep turns. watching.tests has which dog she picks.
import ./brace { Name }
import ./day { Day }
import ./orders { Orders }
import ./point { at }
import ./samples { ewe_of, open_ground }
import ./shepherding { alone, far_dog, stirred }
import ./tracks

fn ewe_heading(heading: Vector) -> Sheep {
  ewe = ewe_of(:green, open_ground)
  Sheep { ..ewe, body: Body { ..ewe.body, heading } }
}

fn degrees_between(one: Vector, other: Vector) -> F64 {
  one.cross(other).abs().atan2(one.dot(other)) * 180.0 / pi
}

test "from any heading she turns the shorter way to any dog, and back however her heading swings" (
  start: u8,
  bearing: u8,
  swings: [u8; 20],
) {
  (heading, way) = (direction(F64(start) * pi / 128.0), direction(F64(bearing) * pi / 128.0))
  (ewe, dog) = (ewe_heading(heading), Dog(Point.near(open_ground.meters() + way * 30.0)))
  var looks = Looks([ewe]), facing = heading, turned = 0.0
  for _ in 0..ticks_per_second {
    looks.step([ewe], [], alone(dog))
    look = looks.each[0] else panic("she isn't watching")
    expect look.was.facing == facing and degrees_between(facing, look.now.facing) < 15.1
    turned += degrees_between(facing, look.now.facing)
    facing = look.now.facing
  }

  expect degrees_between(facing, way) < 0.1 and turned < degrees_between(heading, way) + 0.1

  var left = degrees_between(heading, facing)
  for swing in swings {
    swung = direction(F64(swing))
    looks.step([ewe_heading(swung)], [], alone(far_dog()))
    was_left = left
    left = degrees_between(looks.each[0]?.now.facing else swung, swung)
    expect was_left - 15.1 < left < was_left + 0.1
  }

  expect looks.each[0] is none
}

// The figures are from the same two minutes of day 1 with no looks stepped. Only trodden ground
// changes, so the tracks are read under each sheep at every tick, and all over at the end.
test "watching changes no step, count or track, and a sheep who has stood a second faces her dog" {
  set_time_limit(10m)
  var day = Day(1), given = Orders(), looks = Looks(day.flock.sheep)
  var sheep_sum = 0, count_sum = 0, track_sum = 0, stares = 0
  var last_dogs = day.flock.sheep.map(_ => (Name.cap, 0))
  for tick in 0..120 * ticks_per_second {
    if tick % 100 == 0 {
      turn = tick / 100
      if turn % 3 == 2 { given.swap() }
      given.send(at(F64(30 + turn * 137 % 340), F64(25 + turn * 59 % 175)))
      if turn % 4 == 1 { day.bark(given.worked) }
    }

    day.step(given.posts)
    looks.step(day.flock.sheep, day.moor.walls, day.dogs)
    for k, one in day.flock.sheep {
      sheep_sum = stirred(sheep_sum, [one.body.at.x, one.body.at.y, one.fear])
      track_sum = stirred(track_sum, [day.tracks.marks[tracks.grid.index_of(one.body.at)]])

      name = dog_watched_by(one, day.moor.walls, day.dogs) else {
        last_dogs[k].1 = 0
        continue
      }

      last_dogs[k] = (name, if last_dogs[k].0 == name { last_dogs[k].1 + 1 } else { 1 })
      if last_dogs[k].1 >= ticks_per_second {
        facing = (looks.each[k] else panic("she isn't watching")).facing_at(0.0)
        expect degrees_between(facing, one.body.at.to(day.dogs.of(name).at)) < 10.0
        stares += 1
      }
    }

    for count in day.counts {
      count_sum = stirred(count_sum, [count.on_hill, count.penned, count.astray])
    }
  }

  for mark in day.tracks.marks { track_sum = stirred(track_sum, [mark]) }
  expect (sheep_sum, count_sum, track_sum) == (727_508_376, 408_902, 860_495_700)
  expect stares > 10_000
}
