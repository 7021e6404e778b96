import vectors { vec2 }
import ./point { at }

// Follows the way home half a meter at a time, and fails at any wall.
fn leads_home(moor: Moor, farm: Farm, start: Point) -> Bool {
  var here = start
  for _ in 0..1400 {
    if here.is_within(3, farm.summit) { return true }
    next = Point.near(here.meters() + moor.way_home(farm, here) * 0.5)
    if not walls.is_clear(moor.walls, here, next) { return false }
    here = next
  }

  false
}

test "the way home leads out of every pen" {
  moor = Moor()
  for farm in Farm.all {
    for owner in Farm.all { expect leads_home(moor, farm, owner.pen) }
  }
}

test "the way home leads round the walls from all over the moor" {
  moor = Moor()
  for x in 20..390 by 23 {
    for y in 14..215 by 18 {
      start = at(F64(x), F64(y))
      if walls.clearance(moor.walls, start, 1.0) < 0.5 { continue }
      for farm in Farm.all { expect leads_home(moor, farm, start) }
    }
  }
}

test "there's no way home from beyond the boundary" {
  moor = Moor()
  expect moor.way_home(:red, at(0.0, 0.0)) == vec2(0.0, 0.0)
  expect moor.way_home(:red, at(400.0, 224.0)) == vec2(0.0, 0.0)
}
