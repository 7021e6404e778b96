import ./rules/day { dog_start }
import ./rules/dog { Dog }
import ./rules/pace { tick_seconds }
import ./rules/point { Point }

fn is_near(a: Vector, b: Vector) -> Bool { (a - b).length() < 0.01 }

test "a wide frame shows the whole moor in its middle" {
  camera = Camera(vec2(1000.0, 448.0))
  expect is_near(camera.pixel_of(vec2(0.0, 0.0)), vec2(100.0, 0.0))
  expect is_near(camera.place_at(vec2(900.0, 448.0)), moor_size)
}

test "the moor fills a tall frame's height" {
  expect is_near(Camera(vec2(300.0, 672.0)).view().size.to_f64(), vec2(100.0, 224.0))
}

test "a close view slides after the dog, and stops at the moor's edge" {
  var camera = Camera(vec2(800.0, 448.0))
  camera.zoom_by(4.0)
  camera.keep_in_view(vec2(300.0, 112.0), 1.0)
  expect is_near(camera.pixel_of(vec2(300.0, 112.0)), vec2(600.0, 224.0))
  camera.keep_in_view(moor_size, 1.0)
  expect is_near(camera.pixel_of(moor_size), vec2(800.0, 448.0))
}

expect Camera(vec2(0.0, 0.0)).view().size.is_finite()

type Side = Int where 240 <= it <= 2560
type FrameRate = Int where 4 <= it <= 144

// The player zooms by a key, sends the dog, and then watches for some tenths of a second.
data Move { is_closer: Bool, goal: Point, tenths: u8 }

test "the dog is always in the picture, however he's sent and it's zoomed" (
  width: Side,
  height: Side,
  rate: FrameRate,
  moves: List<Move>,
) {
  (frame, seconds) = (vec2(F64(width), F64(height)), 1.0 / F64(rate))
  var camera = Camera(frame), dog = Dog(dog_start), goal = dog_start, unspent = 0.0
  for move in moves {
    pivot = camera.pixel_of(goal.meters())
    camera.follow(Motion { x: pivot.x, y: pivot.y, scale: if move.is_closer { 4.0 } else { 0.5 } })
    goal = move.goal
    for _ in 0..Int(move.tenths) % 30 * rate / 10 {
      unspent += seconds
      while unspent >= tick_seconds {
        dog.step(goal)
        unspent -= tick_seconds
      }

      if dog.velocity.length() > 1.0 { camera.keep_in_view(dog.at.meters(), seconds) }
      drawn = camera.pixel_of(dog.was_at.meters().mix(dog.at.meters(), unspent / tick_seconds))
      expect is_near(drawn, drawn.max(vec2(0.0, 0.0)).min(frame))
    }
  }
}
