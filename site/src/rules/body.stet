// A sheep's body, which has some weight to it and can't pass through stone.
import vectors { vec2 }
import ./pace { tick_seconds }
import ./point { Point, Vector }
import ./walls { Wall, stand_between }

// A sheep starts to shy from a wall at this many meters.
const wall_shyness = 2.2

// `walked` is the distance that it has covered all day, in meters.
pub data Body {
  at: Point,
  was_at: Point,
  radius: F64,
  heading: Vector = vec2(1.0, 0.0),
  velocity: Vector = vec2(0.0, 0.0),
  walked: F64 = 0.0,
}

pub fn Body.new(at: Point, radius: F64) -> Body { Body { at, was_at: at, radius } }

// The body a tick later. `wanted` is the velocity that the sheep would like, and `shove` is what
// her neighbors add to it.
pub fn Body.moved(self, stone: [Wall], wanted: Vector, shove: Vector) -> Body {
  claim result.at == @at or not stand_between(stone, @at, result.at)

  velocity =
    @velocity.mix(along_walls(wanted + shove, walls.push_at(stone, @at, wall_shyness)), 0.3)
  next = Point.near(@at.meters() + velocity * tick_seconds)
  if not walls.is_clear(stone, @at, next) { return @halted() }
  Body {
    at: next,
    was_at: @at,
    radius: @radius,
    heading: (@heading + (wanted + velocity) * 0.035).normalize() else @heading,
    velocity,
    walked: @walked + velocity.length() * tick_seconds,
  }
}

pub fn Body.halted(self) -> Body { Body { ..self, was_at: @at, velocity: vec2(0.0, 0.0) } }

// Turns a velocity that heads into a wall into one that slides along it.
fn along_walls(velocity: Vector, push: Vector) -> Vector {
  outward = push.normalize() else return velocity
  inward_speed = max(-velocity.dot(outward), 0.0)
  velocity + outward * (inward_speed * min(push.length() * 2.2, 1.0)) + push * 1.5
}
