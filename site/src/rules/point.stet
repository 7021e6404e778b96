// Places on the moor. They're kept in whole millimeters, so that questions about them, such as
// whether a wall is in the way, have exact answers. Motion is worked out in meters.
import vectors { vec2 }

pub const millimeters_per_meter = 1000

// The moor's size, in meters. x runs east and y runs south.
pub const moor_width = 400
pub const moor_height = 224

pub type Easting = Int where 0 <= it < moor_width * millimeters_per_meter
pub type Southing = Int where 0 <= it < moor_height * millimeters_per_meter
pub data Point { x: Easting, y: Southing }

// A place or an offset in meters, or a velocity in meters a second.
pub type Vector = vectors.Vec2<F64>

// The point of the moor that's nearest to a place given in meters.
pub fn Point.near(place: Vector) -> Point {
  scaled = place * F64(millimeters_per_meter) + 0.5
  Point {
    x: scaled.x.to_int_clamped(0, moor_width * millimeters_per_meter - 1),
    y: scaled.y.to_int_clamped(0, moor_height * millimeters_per_meter - 1),
  }
}

pub fn at(x: F64, y: F64) -> Point { Point.near(vec2(x, y)) }

pub fn Point.meters(self) -> Vector { vec2(F64(@x), F64(@y)) / F64(millimeters_per_meter) }

// The offset from here to there, in meters.
pub fn Point.to(self, there: Point) -> Vector { there.meters() - @meters() }

pub fn Point.is_within(self, meters: u8, other: Point) -> Bool {
  reach = Int(meters) * millimeters_per_meter
  @square_to(other) <= reach * reach
}

// The square of the distance, in millimeters, which is exact.
pub fn Point.square_to(self, other: Point) -> Int {
  (across, down) = (other.x - @x, other.y - @y)
  across * across + down * down
}

// The vector of length 1 at this angle, in radians clockwise from the east.
pub fn direction(angle: F64) -> Vector { vec2(angle.cos(), angle.sin()) }

expect at(1.5, 0.0014) == Point { x: 1500, y: 1 }
expect at(-3.0, 999.0) == Point { x: 0, y: 223_999 }
expect at(10.0, 10.0).is_within(5, at(13.0, 14.0))
expect not at(10.0, 10.0).is_within(5, at(13.0, 14.001))
