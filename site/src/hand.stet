// What the player means by a mouse, a pen or some fingers on the canvas. Places are in pixels, and
// times are in milliseconds, on the clock that events and frames share.
import vectors { vec2 }
import extra/gestures { Motion }
import ./rules/point { Vector }

// A finger that lands may be the first of a pinch, so it waits this long for another.
const longest_wait = 150.0

// A finger or a pen that's down for longer than this is resting. The extra microsecond is for the
// rounding of times that have a fraction.
const longest_tap = 300.001

// A pinch lasts until its last finger has left.
type Grip = pointing | waiting(pixel: Vector) | pinching

// `aim` is the pixel that the dog is being sent to. `pointers` has only fingers and pens, and
// `landed` is when the latest of them came down.
pub type Hand {
  pub readonly aim: Vector? = none,
  grip: Grip = :pointing,
  pointers: gestures.Pointers,
  landed: F64 = 0.0,
}

pub fn Hand.new() -> Hand { Hand { pointers: gestures.Pointers() } }

// Returns whether the dog should bark. A mouse steers without being pressed, so each press is a
// bark. A finger or a pen has to be down to steer, so that waits to see if it's a tap.
pub fn Hand.press(edit self, event: PointerEvent) -> Bool {
  if not event.touch and not event.pen {
    @point_at(pixel_of(event))
    return event.button == 0
  }

  @pointers.press(event)
  @landed = event.time_stamp
  if @pointers.count() > 1 {
    (@grip, @aim) = (:pinching, none)
  } else if event.touch {
    (@grip, @aim) = (:waiting(pixel_of(event)), none)
  } else {
    @point_at(pixel_of(event))
  }

  false
}

// One pointer sends the dog, and two fingers move the view, by the motion that this returns.
pub fn Hand.move(edit self, event: PointerEvent) -> Motion? {
  motion = @pointers.move(event)
  match @grip {
    :pointing => @point_at(pixel_of(event))
    :waiting(_) => @grip = :waiting(pixel_of(event))
    :pinching => if @pointers.count() > 1 { return motion }
  }

  none
}

// Call this on each frame.
pub fn Hand.pass_time(edit self, now: F64) {
  if @grip is :waiting(pixel) and now - @landed >= longest_wait { @point_at(pixel) }
}

// Returns whether it was a tap, which makes the dog bark.
pub fn Hand.lift(edit self, event: PointerEvent) -> Bool {
  is_tap = @pointers.lift(event) and event.time_stamp - @landed <= longest_tap
  if @grip is :waiting(_) { @point_at(pixel_of(event)) }
  if @pointers.count() == 0 { @grip = :pointing }
  is_tap
}

pub fn Hand.cancel(edit self, event: PointerEvent) {
  @pointers.cancel(event)
  if @pointers.count() == 0 { @grip = :pointing }
}

pub fn Hand.stop_aiming(edit self) { @aim = none }

fn Hand.point_at(edit self, pixel: Vector) { (@grip, @aim) = (:pointing, pixel) }
fn pixel_of(event: PointerEvent) -> Vector { vec2(event.x, event.y) }
