import vectors { vec2 }
import ./body { Body }
import ./dog { Dog, Post }
import ./flock { Flock }
import ./moor { Moor }
import ./pace { tick_seconds, ticks_per_second }
import ./shepherding { alone }
import ./steering { gallop }
import ./tally

test "a pen reaches right up to its wall, and no farther" {
  farm = each(Farm.all)
  for stretch in wall_of(farm).stretches {
    for k in 1..50 {
      on_wall = stretch.from.meters().mix(stretch.to.meters(), F64(k) / 50.0)
      inward = (farm.pen.meters() - on_wall).normalize_or_zero() * 0.003
      expect pen_at(Point.near(on_wall + inward)) == farm
      expect pen_at(Point.near(on_wall - inward)) is none
    }
  }
}

// Whether the wall is beyond a place, as seen from the middle of the pen.
fn is_walled_in(farm: Farm, moor: Moor, place: Point) -> Bool {
  beyond = Point.near(farm.pen.meters() + farm.pen.to(place).normalize_or_zero() * 23.0)
  walls.is_clear(moor.walls, farm.pen, place) and not walls.is_clear(moor.walls, farm.pen, beyond)
}

// The first 400 ewes are the farm's own, and any more are strangers. Lambs start against the wall.
fn packed_into(farm: Farm, ewes: Size) -> Flock {
  var flock = Flock()
  for k in 0..ewes {
    owner = if k < 400 { farm } else { Farm.all[(Int(farm) + 1 + k % 4) % 5] }
    share = F64(k) / F64(ewes)
    flock.add_ewe(owner, owner.summit, around(farm, F64(k) * 2.4, 20.0 * share.sqrt()), share)
  }

  for k in 0..ewes by 4 { flock.add_lamb(k, around(farm, F64(k), 20.0), 0.5) }
  flock
}

test "all who are inside the wall of a full pen count as in it, while the dog barks among them" {
  set_time_limit(5m)
  (farm, moor) = (each(Farm.all), Moor())
  var flock = packed_into(farm, each(400, 800)), dog = Dog(farm.pen), pressed = 0
  for tick in 0..12 * ticks_per_second {
    lap = tick / (3 * ticks_per_second)
    dog.bark()
    dog.step(Post { at: around(farm, F64(lap) * 2.4, F64(lap % 3) * 9.0) })
    flock.step(moor, alone(dog), F64(tick) * tick_seconds)

    walled_in = flock.sheep.filter(one => is_walled_in(farm, moor, one.body.at))
    expect tally.count_all(walled_in).all(count => count.on_hill == 0)

    // The flock's pull is only quick to work out while this holds.
    inside = flock.sheep.map(one => one.body.at).filter(place => holds(farm, place))
    expect walls.are_all_in_sight(moor.walls, inside)
    pressed += walled_in.count(one => not one.body.at.is_within(20, farm.pen))
  }

  expect pressed > 1000
}

test "a sheep who gallops at a pen's wall, and is then crushed against it, is still in the pen" {
  farm = each(Farm.all)
  stone = [wall_of(farm)]
  for k in 60..570 by 3 {
    outward = direction(farm.gate_angle + F64(k) * 0.01)
    var body = Body(around(farm, F64(k) * 0.01, 5.0 + F64(k % 7) * 0.1), 0.6)
    for tick in 0..50 {
      shove = if tick < 40 { vec2(0.0, 0.0) } else { outward * gallop }
      body = body.moved(stone, outward * gallop, shove)
      expect holds(farm, body.at)
    }

    expect walls.clearance(stone, body.at, 5.0) < 2.0
  }
}
