// What the player means by a mouse, a pen or some fingers on the canvas. Places are in pixels.
import vectors { vec2 }
import extra/gestures { Motion }
import ./rules/point { Vector }

// `aim` is the pixel that the dog is being sent to.
pub type Hand { pub readonly aim: Vector? = none, pointers: gestures.Pointers }

pub fn Hand.new() -> Hand { Hand { pointers: gestures.Pointers() } }

pub fn Hand.press(edit self, event: PointerEvent) {
  @pointers.press(event)
  @aim = if @pointers.count() > 1 { none } else { vec2(event.x, event.y) }
}

// One pointer sends the dog, and two fingers move the view, by the motion that this returns.
pub fn Hand.move(edit self, event: PointerEvent) -> Motion? {
  motion = @pointers.move(event)
  if @pointers.count() > 1 { return motion }
  @aim = vec2(event.x, event.y)
  none
}

// Returns whether the dog should bark.
pub fn Hand.lift(edit self, event: PointerEvent) -> Bool { @pointers.lift(event) }

pub fn Hand.cancel(edit self, event: PointerEvent) { @pointers.cancel(event) }
pub fn Hand.stop_aiming(edit self) { @aim = none }
