// What the player has asked for: where to look, and what the dog should do.
import vectors { vec2 }
import extra/gestures
import ./camera { Camera }
import ./rules/day { dog_start }
import ./rules/dog { Dog }
import ./rules/point { Point, Vector }

pub var lens = Camera()
pub var goal = dog_start
var wants_bark = false
var pointers = gestures.Pointers()

// The pixel that's being pointed at. As the view slides, the place under it changes.
var aim: Vector? = none

pub fn reset(frame: Vector) {
  @lens = Camera(frame)
  @goal = dog_start
  @aim = none
}

// Call this on each frame, after its ticks.
pub fn keep_up(frame: Vector, dog: Dog, progress: F64, seconds: F64) {
  @lens.resize(frame)
  @lens.follow_dog(dog, progress, seconds)
  if @aim is some(pixel) { aim_at(pixel) }
}

// Moves the dog's goal by some meters, and stops it from following the pointer until that moves.
pub fn nudge(offset: Vector) {
  @aim = none
  @goal = Point.near(@goal.meters() + offset)
}

pub fn bark() { @wants_bark = true }
pub fn take_bark() -> Bool { replace(edit @wants_bark, false) }
pub fn zoom_by(scale: F64) { @lens.zoom_by(scale) }

// ## The pointer

pub fn press(event: PointerEvent) {
  @pointers.press(event)
  if @pointers.count() > 1 { leave() } else { aim_at(vec2(event.x, event.y)) }
}

// One pointer sends the dog, and two fingers move the view.
pub fn move(event: PointerEvent) {
  gesture = @pointers.move(event)
  if @pointers.count() <= 1 {
    aim_at(vec2(event.x, event.y))
  } else if gesture is some(motion) {
    @lens.follow(motion)
  }
}

pub fn lift(event: PointerEvent) {
  if @pointers.lift(event) { bark() }
}

pub fn cancel(event: PointerEvent) { @pointers.cancel(event) }
pub fn leave() { @aim = none }
pub fn turn_wheel(event: PointerEvent) { @lens.follow(gestures.wheel(event, always_zooms: true)) }

fn aim_at(pixel: Vector) {
  @aim = pixel
  @goal = Point.near(@lens.place_at(pixel))
}
