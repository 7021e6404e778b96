import ./walls

test "a pen can be seen into through its gate, and from no other side" {
  farm = each(Farm.all)
  expect walls.is_clear(all_walls(), pens.outside_gate(farm, 15.0), farm.pen)
  for k in 4..60 {
    expect not walls.is_clear(all_walls(), pens.around(farm, F64(k) * 0.1, 23.0), farm.pen)
  }
}

test "all of a pen's floor is inside its wall" {
  farm = each(Farm.all)
  for k in 0..630 {
    edge = pens.around(farm, F64(k) * 0.01, F64(pens.floor_radius))
    expect walls.is_clear(all_walls(), edge, farm.pen)
  }
}

test "a pen begins at its gate" {
  farm = each(Farm.all)
  expect pens.pen_at(pens.outside_gate(farm, -1.0)) == farm
  expect pens.pen_at(pens.outside_gate(farm, 0.0)) is none
}

test "the boundary has no gap" {
  middle = at(200.0, 112.0)
  for k in 0..=400 {
    along = F64(k)
    for edge in [at(along, 0.0), at(along, 224.0), at(0.0, along), at(400.0, along)] {
      expect not walls.is_clear(boundary(), middle, edge)
    }
  }
}

// A gap of a few centimeters would be missed by the lines of sight above.
test "each side of the boundary begins just where the last one ends" {
  stretches = boundary().flat_map(wall => wall.stretches)
  for k, stretch in stretches {
    expect stretch.to == stretches[(k + 1) % stretches.size].from
  }
}
