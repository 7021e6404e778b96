import math
import ./rules/brace { Name }
import ./rules/dog { Post }
import ./rules/pace { tick_seconds }
import ./rules/point { Point, at }

fn is_near(a: Vector, b: Vector) -> Bool { (a - b).length() < 0.01 }

test "a wide frame shows the whole moor in its middle" {
  camera = Camera(vec2(1000.0, 448.0))
  expect is_near(camera.pixel_of(vec2(0.0, 0.0)), vec2(100.0, 0.0))
  expect is_near(camera.place_at(vec2(900.0, 448.0)), moor_size)
}

test "the moor fills a tall frame's height" {
  expect is_near(Camera(vec2(300.0, 672.0)).view().size.to_f64(), vec2(100.0, 224.0))
}

fn running_past(place: Point) -> Dog {
  var dog = Dog(place)
  dog.step(Post { at: at(0.0, 0.0) })
  dog
}

test "a close view slides after the dog, and stops at the moor's edge" {
  var camera = Camera(vec2(800.0, 448.0))
  camera.zoom_by(4.0)
  camera.follow_dog(running_past(at(300.0, 112.0)), 0.0, 1.0)
  expect is_near(camera.pixel_of(vec2(300.0, 112.0)), vec2(600.0, 224.0))
  camera.follow_dog(running_past(Point.near(moor_size)), 0.0, 1.0)
  expect is_near(camera.pixel_of(moor_size), vec2(800.0, 448.0))
}

test "a view that's moved away from the dog stays there until he runs, and then eases back" {
  var camera = Camera(vec2(800.0, 448.0))
  camera.zoom_by(4.0)
  camera.follow(Motion { x: 400.0, y: 224.0, dx: 600.0 })
  place = at(200.0, 112.0)
  camera.follow_dog(Dog(place), 0.0, 0.1)
  expect is_near(camera.pixel_of(place.meters()), vec2(1000.0, 224.0))
  camera.follow_dog(running_past(place), 0.0, 0.1)
  expect is_near(camera.pixel_of(place.meters()), vec2(880.0, 224.0))
}

test "zooming in doesn't lose a dog who's far from his goal" {
  var camera = Camera(vec2(240.0, 240.0))
  camera.follow_dog(running_past(Name.cap.start), 0.0, 0.25)
  pixel = camera.pixel_of(Name.cap.start.meters())
  camera.zoom_by(4.0)
  expect is_near(camera.pixel_of(Name.cap.start.meters()), pixel)
}

expect Camera(vec2(0.0, 0.0)).view().size.is_finite()

type Side = Int where 240 <= it <= 2560
type FrameRate = Int where 4 <= it <= 144

// The player zooms by a key, sends the dog, and then watches for some tenths of a second.
data Move { is_closer: Bool, goal: Point, tenths: u8 }

test "the dog is always in the picture, however he's sent and it's zoomed" (
  width: Side,
  height: Side,
  rate: FrameRate,
  moves: List<Move>,
) {
  (frame, seconds) = (vec2(F64(width), F64(height)), 1.0 / F64(rate))
  var camera = Camera(frame), dog = Dog(Name.cap.start), unspent = 0.0
  for move in moves {
    camera.zoom_by(if move.is_closer { 4.0 } else { 0.5 })
    for _ in 0..Int(move.tenths) % 30 * rate / 10 {
      unspent += seconds
      while unspent >= tick_seconds {
        dog.step(Post { at: move.goal })
        unspent -= tick_seconds
      }

      camera.follow_dog(dog, unspent / tick_seconds, seconds)
      drawn = camera.pixel_of(dog.drawn_at(unspent / tick_seconds))
      expect is_near(drawn, drawn.max(vec2(0.0, 0.0)).min(frame))
    }
  }
}

test "within a second of a swap the new dog is in the picture, at the same zoom" (
  width: Side,
  height: Side,
  rate: FrameRate,
  zooms: List<Bool>,
  start: Point,
  goal: Point,
  is_running: Bool,
) {
  (frame, seconds) = (vec2(F64(width), F64(height)), 1.0 / F64(rate))
  var camera = Camera(frame), dog = Dog(start), unspent = 0.0
  for is_closer in zooms {
    camera.zoom_by(if is_closer { 4.0 } else { 0.5 })
  }

  scale = camera.zoom.scale
  camera.turn_to(start.meters())
  for frames in 1..=2 * rate {
    unspent += seconds
    while unspent >= tick_seconds {
      dog.step(Post { at: if is_running { goal } else { start } })
      unspent -= tick_seconds
    }

    camera.follow_dog(dog, unspent / tick_seconds, seconds)
    drawn = camera.pixel_of(dog.drawn_at(unspent / tick_seconds))
    expect camera.zoom.scale == scale
    if frames >= rate { expect is_near(drawn, drawn.max(vec2(0.0, 0.0)).min(frame)) }
  }
}

// The window takes a size, and keeps it for some frames. No time passes if the count is open.
data Reshaping { width: Side, height: Side, frames: u8, is_paused: Bool }

test "a dog who's anywhere in the picture is still in it, however the window changes" (
  width: Side,
  height: Side,
  zooms: List<Bool>,
  across: u8,
  down: u8,
  start: Point,
  goal: Point?,
  changes: List<Reshaping>,
) {
  var frame = vec2(F64(width), F64(height)), camera = Camera(frame), dog = Dog(start)
  camera.follow_dog(dog, 1.0, 0.0)
  for is_closer in zooms {
    camera.zoom_by(if is_closer { 4.0 } else { 0.5 })
  }

  slide = frame * vec2(F64(across), F64(down)) / 255.0 - camera.pixel_of(start.meters())
  camera.follow(Motion { x: 0.0, y: 0.0, dx: slide.x, dy: slide.y })
  for change in changes {
    frame = vec2(F64(change.width), F64(change.height))
    for _ in 0..=change.frames % 30 {
      if not change.is_paused { dog.step(Post { at: goal else start }) }
      camera.resize(frame)
      camera.follow_dog(dog, 1.0, if change.is_paused { 0.0 } else { tick_seconds })
      drawn = camera.pixel_of(dog.at.meters())
      expect is_near(drawn, drawn.max(vec2(0.0, 0.0)).min(frame))
    }
  }
}

test "a view that's moved away from the dog stays there as the window changes" {
  var camera = Camera(vec2(800.0, 448.0))
  camera.zoom_by(8.0)
  camera.follow(Motion { x: 400.0, y: 224.0, dx: 1600.0 })
  camera.resize(vec2(448.0, 800.0))
  expect is_near(camera.place_at(vec2(224.0, 400.0)), vec2(100.0, 112.0))
}

test "only a place that's out of view has a bearing, which leads to it" {
  var camera = Camera(vec2(800.0, 448.0))
  expect [vec2(0.0, 0.0), vec2(399.9, 223.9)].all(corner => camera.bearing_of(corner) is none)

  // This shows the ground from 150 to 250 m east, and from 84 to 140 m south.
  camera.zoom_by(4.0)
  expect camera.bearing_of(vec2(249.0, 85.0)) is none
  for (place, edge, degrees) in [
    (vec2(251.0, 112.0), vec2(1.0, 0.5), 0.0),
    (vec2(200.0, 0.0), vec2(0.5, 0.0), -90.0),
    (vec2(100.0, 212.0), vec2(0.22, 1.0), 135.0),
  ] {
    bearing = camera.bearing_of(place) else panic("it's out of view")
    expect is_near(bearing.edge, edge) and (bearing.angle * 180.0 / math.pi - degrees).abs() < 0.01
  }
}
