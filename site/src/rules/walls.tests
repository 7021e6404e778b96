import ./point { at }

// A wall in the shape of an L, which runs east and then south.
fn corner() -> List<Wall> {
  [Wall.through([at(10.0, 10.0), at(20.0, 10.0), at(20.0, 20.0)])]
}

test "each stretch of a wall blocks the view across it" {
  expect not is_clear(corner(), at(15.0, 5.0), at(15.0, 15.0))
  expect not is_clear(corner(), at(25.0, 15.0), at(15.0, 15.0))
}

test "the view is clear beside a wall, inside its bend and just past its end" {
  expect is_clear(corner(), at(5.0, 9.0), at(25.0, 9.0))
  expect is_clear(corner(), at(11.0, 11.0), at(19.0, 19.0))
  expect is_clear(corner(), at(9.999, 5.0), at(9.999, 15.0))
}

test "nothing is seen through a joint, or along the top of a wall" {
  expect not is_clear(corner(), at(25.0, 5.0), at(15.0, 15.0))
  expect not is_clear(corner(), at(5.0, 10.0), at(12.0, 10.0))
  expect is_clear(corner(), at(5.0, 10.0), at(9.0, 10.0))
}

test "sight is the same both ways" (start: Point, end: Point, here: Point, there: Point) {
  walls = [Wall.through([start, end])]
  expect is_clear(walls, here, there) == is_clear(walls, there, here)
}

test "a wall pushes outward on both sides, as far as its reach" {
  expect push_at(corner(), at(15.0, 9.0), 2.0) == vec2(0.0, -0.5)
  expect push_at(corner(), at(15.0, 10.5), 2.0) == vec2(0.0, 0.75)
  expect push_at(corner(), at(15.0, 13.0), 2.0) == vec2(0.0, 0.0)
}

test "a place that's exactly on a wall has no clearance" {
  expect clearance(corner(), at(15.0, 10.0), 2.0) == 0.0
  expect clearance(corner(), at(19.0, 11.5), 2.0) == 1.0
  expect clearance(corner(), at(15.0, 15.0), 2.0) == 2.0
}
