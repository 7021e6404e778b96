// Each farm's pen is a ring of stone with one gate.
import math { tau }
import ./farms { Farm }
import ./point { Point, direction }
import ./walls { Wall }

// The wall is built of straight stretches, which all stay just outside the round floor.
pub const floor_radius = 21
pub const wall_radius = 21.5
const stretch_count = 18

// The angle from the middle of a gate to either post, as seen from the middle of the pen.
pub const gate_spread = 0.3

// No part of a pen is farther than this from its middle.
const outer_radius = 22

// Each pen's wall, with its gate shut.
const rings: List<List<Wall>> = Farm.all.map(farm => ring_of(farm))

const gateways: List<Point> = Farm.all.map(farm => outside_gate(farm, 4.0))

// A pen is its round floor, and the strip between that and its wall.
pub fn holds(farm: Farm, place: Point) -> Bool {
  if not place.is_within(outer_radius, farm.pen) { return false }
  place.is_within(floor_radius, farm.pen) or walls.is_clear(rings[Int(farm)], farm.pen, place)
}

pub fn is_at_gate(farm: Farm, place: Point) -> Bool { place.is_within(9, gateways[Int(farm)]) }

// The farm whose pen this place is in, or none if it's out on the hill.
pub fn pen_at(place: Point) -> Farm? {
  // Pens don't overlap, so there's never a choice.
  claim every farm: Farm { (result == farm) == holds(farm, place) }

  Farm.all.first_where(farm => holds(farm, place))
}

// A place on the line through a pen's gate, this many meters outside it.
pub fn outside_gate(farm: Farm, meters: F64) -> Point { around(farm, 0.0, wall_radius + meters) }

// A place that's `turn` radians clockwise from a pen's gate, and `radius` meters from its middle.
pub fn around(farm: Farm, turn: F64, radius: F64) -> Point {
  Point.near(farm.pen.meters() + direction(farm.gate_angle + turn) * radius)
}

pub fn wall_of(farm: Farm) -> Wall {
  turn = (tau - 2.0 * gate_spread) / F64(stretch_count)
  Wall.through(
    List.filled_by(stretch_count + 1, k => around(farm, gate_spread + F64(k) * turn, wall_radius))
  )
}

fn ring_of(farm: Farm) -> List<Wall> {
  posts = [around(farm, -gate_spread, wall_radius), around(farm, gate_spread, wall_radius)]
  [wall_of(farm), Wall.through(posts)]
}
