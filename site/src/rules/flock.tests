import vectors { vec2 }
import ./dawn
import ./dog { Post }
import ./layout
import ./mind
import ./pace { tick_seconds, ticks_per_second }
import ./pens
import ./point { Vector, at, direction }
import ./shepherding { alone, far_dog, stirred }
import ./steering { slope_radius }
import ./walls

// A hundred ewes of all five farms, evenly mixed in a square that's 27 meters across.
fn mixed_drove() -> Flock {
  var flock = Flock()
  for k in 0..100 {
    farm = Farm.all[(k + k / 10 * 2) % 5]
    flock.add_ewe(
      farm,
      farm.summit,
      at(236.0 + F64(k % 10) * 3.0, 66.0 + F64(k / 10) * 3.0),
      F64(k) / 100.0,
    )
  }

  flock
}

fn leave_alone(edit flock: Flock, moor: Moor, seconds: u16) {
  for tick in 0..Int(seconds) * ticks_per_second {
    flock.step(moor, alone(far_dog()), F64(tick) * tick_seconds)
  }
}

// The dog runs rings round the drove for six seconds.
fn circle(edit flock: Flock, moor: Moor) {
  var dog = Dog(at(274.0, 80.0))
  for tick in 0..6 * ticks_per_second {
    dog.step(Post { at: Point.near(vec2(250.0, 80.0) + direction(F64(tick) * 0.11) * 28.0) })
    flock.step(moor, alone(dog), F64(tick) * tick_seconds)
  }
}

// The mean distance between two sheep, over the pairs that count.
fn mean_gap(flock: Flock, counts: fn(Farm, Farm) -> Bool) -> F64 {
  var gaps = List<F64>()
  for one in flock.sheep {
    for other in flock.sheep {
      if counts(one.birth.farm, other.birth.farm) {
        gaps.push(one.body.at.to(other.body.at).length())
      }
    }
  }

  gaps.sum() / F64(gaps.size)
}

test "frightened sheep crowd together" {
  var flock = mixed_drove()
  at_ease = mean_gap(flock, (_, _) => true)
  circle(edit flock, Moor())
  expect flock.sheep.all(one => one.is_frightened())
  expect mean_gap(flock, (_, _) => true) < at_ease * 0.6
}

test "when the pressure is eased, a mixed bunch sorts itself by farm" {
  var flock = mixed_drove()
  moor = Moor()
  circle(edit flock, moor)
  expect mean_gap(flock, (a, b) => a != b) < mean_gap(flock, (a, b) => a == b) * 1.2
  leave_alone(edit flock, moor, 20)
  expect mean_gap(flock, (a, b) => a != b) > mean_gap(flock, (a, b) => a == b) * 4.0
}

test "sheep who are left alone all day end it on their own slopes, or in their own pen" {
  set_time_limit(5m)
  moor = Moor()
  var flock = dawn.scatter(moor, 1, 12)
  leave_alone(edit flock, moor, 720)
  for one in flock.sheep {
    expect one.body.at.is_within(slope_radius + 3, one.birth.farm.summit) or one.is_in_own_pen()
  }
}

test "at dawn each farm has 400 ewes and 100 lambs, and all are out on the hill" {
  moor = Moor()
  flock = dawn.scatter(moor, each(1..=3))
  for farm in Farm.all {
    own = flock.sheep.filter(one => one.birth.farm == farm)
    expect (own.size, own.count(one => one.is_lamb())) == (500, 100)
  }

  expect flock.sheep.all(one => pens.pen_at(one.body.at) is none)
  expect flock.sheep.all(one => walls.is_clear(layout.boundary(), one.body.at, at(200.0, 112.0)))
}

test "two streams that meet head on between walls pass each other" {
  var flock = Flock()
  for k in 0..240 {
    (along, across) = (F64(k / 8) * 1.8, 62.0 + F64(k % 8) * 1.8)
    flock.add_ewe(:yellow, Farm.yellow.summit, at(136.0 - along, across), F64(k) / 240.0)
    flock.add_ewe(:red, Farm.red.summit, at(140.0 + along, across), F64(k) / 240.0)
  }

  for edit one in flock.sheep { one.unrest_ticks = 700 }
  leave_alone(edit flock, Moor(), 35)
  expect flock.sheep.count(one => (one.birth.farm == :red) == (one.body.at.x < 138_000)) > 430
}

test "a frightened ewe doesn't run with those who flee on the far side of a wall" {
  var with_dog = Flock()
  with_dog.add_ewe(:blue, Farm.blue.summit, at(282.0, each(121.0, 123.0)), 0.5)
  with_dog.sheep[0].fear = mind.terror
  for k in 0..20 {
    place = at(278.0 + F64(k % 5) * 2.0, 118.3 - F64(k / 5) * 2.0)
    with_dog.add_ewe(:green, Farm.green.summit, place, 0.5)
  }

  moor = Moor()
  var without_dog = copy with_dog
  for tick in 0..ticks_per_second {
    with_dog.step(moor, alone(Dog(at(276.0, 117.0))), F64(tick) * tick_seconds)
    without_dog.step(moor, alone(far_dog()), F64(tick) * tick_seconds)
  }

  expect with_dog.sheep.count(one => one.is_frightened()) > 15
  expect with_dog.sheep[0] == without_dog.sheep[0]
}

fn middle_of(flock: Flock) -> Vector {
  var total = vec2(0.0, 0.0)
  for one in flock.sheep { total += one.body.at.meters() }
  total / F64(flock.sheep.size)
}

// The distance from each lamb to its mother.
fn lamb_gaps(flock: Flock) -> List<F64> {
  flock.sheep.filter_map(one => one.body.at.to(flock.sheep[try one.birth.mother].body.at).length())
}

test "lambs find their mothers in a driven crowd, and keep up as they run" {
  var flock = mixed_drove()

  // Each lamb starts across the drove from its mother.
  for k in 0..100 by 4 {
    flock.add_lamb(k, Point.near(flock.sheep[99 - k].body.at.meters() + 1.5), 0.5)
  }

  (moor, way) = (Moor(), direction(each(3.3, 4.0, 4.7)))
  start = middle_of(flock)
  var dog = Dog(Point.near(start - way * 25.0))
  expect lamb_gaps(flock).count(gap => gap > 15.0) >= 15
  for tick in 0..10 * ticks_per_second {
    dog.bark()
    dog.step(Post { at: Point.near(middle_of(flock) - way * 18.0) })
    flock.step(moor, alone(dog), F64(tick) * tick_seconds)

    // At this pace a lamb trails by five meters, and one that's still pushing through by more.
    if tick >= 6 * ticks_per_second {
      gaps = lamb_gaps(flock)
      expect gaps.sum() / 25.0 < 6.5 and gaps.all(gap => gap < 15.0)
    }
  }

  expect (middle_of(flock) - start).dot(way) > 50.0
  leave_alone(edit flock, moor, 6)
  expect lamb_gaps(flock).all(gap => gap < 5.0)
}

// Thirty ewes, three meters apart in six rows of five, in the middle of a pen.
fn thirty_in(pen: Farm, owner: Farm) -> Flock {
  var flock = Flock()
  for k in 0..30 {
    offset = vec2(F64(k % 5) - 2.0, F64(k / 5) - 2.5) * 3.0
    flock.add_ewe(owner, owner.summit, Point.near(pen.pen.meters() + offset), F64(k) / 30.0)
  }

  flock
}

// The mean distance between two different sheep.
fn spread(flock: Flock) -> F64 {
  mean_gap(flock, (_, _) => true) * F64(flock.sheep.size) / F64(flock.sheep.size - 1)
}

test "frightened ewes crowd together in a pen, and once they're calm the strangers walk out" {
  (pen, owner, moor) = (each(Farm.all), each(Farm.all), Moor())
  var flock = thirty_in(pen, owner), dog = Dog(pens.around(pen, 0.0, each(20.5, 21.5)))
  expect (spread(flock) - 8.75).abs() < 0.01
  for tick in 0..6 * ticks_per_second {
    dog.bark()
    flock.step(moor, alone(dog), F64(tick) * tick_seconds)
  }

  expect spread(flock) < 6.0
  expect flock.sheep.all(one => pens.holds(pen, one.body.at))
  leave_alone(edit flock, moor, 60)
  expect flock.sheep.count(one => pens.holds(pen, one.body.at)) == if owner == pen { 30 } else { 0 }
}

// Each stranger who's driven into a pen is put back on her hill, so the recorded figure doesn't
// depend on how she'd get out.
test "sheep on the hill and in their own pens take their recorded steps" {
  set_time_limit(10m)
  moor = Moor()
  var flock = dawn.scatter(moor, 1), dog = Dog(at(187.0, 108.0)), sum = 0
  for tick in 0..60 * ticks_per_second {
    turn = tick / 100
    dog.step(Post { at: at(F64(30 + turn * 137 % 340), F64(25 + turn * 59 % 175)) })
    flock.step(moor, alone(dog), F64(tick) * tick_seconds)
    for edit one in flock.sheep {
      if pens.pen_at(one.body.at) is some(pen) and pen != one.birth.farm {
        one.body.at = one.birth.patch
      }

      sum = stirred(sum, [one.body.at.x, one.body.at.y, one.fear])
    }
  }

  expect flock.sheep.count(one => one.is_in_own_pen()) > 20
  expect sum == 358_518_623
}
