// Tells pointing, a tap and a pinch apart. It's only given the pointers that the worked dog heeds.
// Places are in pixels, and times are in milliseconds, on the clock that events and frames share.
import vectors { vec2 }
import extra/gestures { Motion }
import ./rounding { is_at_most }
import ./rules/point { Vector }

// A finger that lands may be the first of a pinch, so it waits this long for another.
const longest_wait = 150.0

// A finger or a pen that's down for longer than this is resting.
const longest_tap = 300.0

// A pinch lasts until its last finger has left.
type Mode = pointing | waiting(pixel: Vector) | pinching

// `aim` is the pixel that the dog is being sent to. `touches` are the fingers and pens that are
// down, and `landed` is when the latest of them came down.
pub type Grip {
  pub readonly aim: Vector? = none,
  mode: Mode = :pointing,
  touches: gestures.Pointers,
  landed: F64 = 0.0,
}

pub fn Grip.new() -> Grip { Grip { touches: gestures.Pointers() } }

pub fn Grip.has_several_touches(self) -> Bool { @touches.count() > 1 }
pub fn Grip.point_at(edit self, pixel: Vector) { (@mode, @aim) = (:pointing, pixel) }
pub fn Grip.stop_aiming(edit self) { @aim = none }

// Call this when a finger or a pen comes down.
pub fn Grip.land(edit self, event: PointerEvent) {
  @touches.press(event)
  @landed = event.time_stamp
  if @has_several_touches() {
    (@mode, @aim) = (:pinching, none)
  } else if event.touch {
    (@mode, @aim) = (:waiting(pixel_on_canvas(event)), none)
  } else {
    @point_at(pixel_on_canvas(event))
  }
}

// One pointer sends the dog, and two fingers move the view, by the motion that this returns.
pub fn Grip.move(edit self, event: PointerEvent) -> Motion? {
  motion = @touches.move(event)
  match @mode {
    :pointing => @point_at(pixel_on_canvas(event))
    :waiting(_) => @mode = :waiting(pixel_on_canvas(event))
    :pinching => if @has_several_touches() { return motion }
  }

  none
}

pub fn Grip.pass_time(edit self, now: F64) {
  if @mode is :waiting(pixel) and now - @landed >= longest_wait { @point_at(pixel) }
}

// Returns whether it was a tap.
pub fn Grip.lift(edit self, event: PointerEvent) -> Bool {
  is_tap = @touches.lift(event) and is_at_most(event.time_stamp - @landed, longest_tap)
  if @mode is :waiting(_) { @point_at(pixel_on_canvas(event)) }
  if @touches.count() == 0 { @mode = :pointing }
  is_tap
}

pub fn Grip.cancel(edit self, event: PointerEvent) {
  @touches.cancel(event)
  if @touches.count() == 0 { @mode = :pointing }
}

pub fn pixel_on_canvas(event: PointerEvent) -> Vector { vec2(event.x, event.y) }
