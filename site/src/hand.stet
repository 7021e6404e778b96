// What the player means by a mouse, a pen or some fingers on the canvas. Places are in pixels, and
// times are in milliseconds, on the clock that events and frames share.
import vectors { vec2 }
import extra/gestures { Motion }
import ./rounding { is_at_most }
import ./rules/point { Vector }

// A finger that lands may be the first of a pinch, so it waits this long for another.
const longest_wait = 150.0

// A finger or a pen that's down for longer than this is resting.
const longest_tap = 300.0

// After a swap, a mouse or a hovering pen has to come this near to the dog to steer him.
pub const take_up_pixels = 40.0

type Device = mouse | pen | finger

// A pinch lasts until its last finger has left.
type Grip = pointing | waiting(pixel: Vector) | pinching

// `aim` is the pixel that the dog is being sent to. `pointers` has only fingers and pens, and
// `landed` is when the latest of them came down. `down` has the ids of those pointers, and `spent`
// of any that are still down from before a swap. A device that's `parked` hovers to no effect.
pub type Hand {
  pub readonly aim: Vector? = none,
  grip: Grip = :pointing,
  pointers: gestures.Pointers,
  landed: F64 = 0.0,
  down: Set<Int> = Set(),
  spent: Set<Int> = Set(),
  parked: Set<Device> = Set(),
  last_used: Device = :mouse,
}

pub fn Hand.new() -> Hand { Hand { pointers: gestures.Pointers() } }

// Returns whether the dog should bark. A mouse steers without being pressed, so each press is a
// bark. A finger or a pen has to be down to steer, so that waits to see if it's a tap. The click
// that takes up a dog only sends him.
pub fn Hand.press(edit self, event: PointerEvent) -> Bool {
  @last_used = device_of(event)
  if @last_used == :mouse {
    was_parked = @parked.has(:mouse)
    if event.button == 2 or (was_parked and event.button != 0) { return false }
    _ = @parked.swap_remove(:mouse)
    @point_at(pixel_on_canvas(event))
    return event.button == 0 and not was_parked
  }

  _ = @parked.swap_remove(@last_used)
  _ = @spent.swap_remove(event.id)
  @down.add(event.id)
  @pointers.press(event)
  @landed = event.time_stamp
  if @pointers.count() > 1 {
    (@grip, @aim) = (:pinching, none)
  } else if event.touch {
    (@grip, @aim) = (:waiting(pixel_on_canvas(event)), none)
  } else {
    @point_at(pixel_on_canvas(event))
  }

  false
}

// One pointer sends the dog, and two fingers move the view, by the motion that this returns.
pub fn Hand.move(edit self, event: PointerEvent) -> Motion? {
  @last_used = device_of(event)
  if @is_spent(event) or @is_parked(event) { return none }
  motion = @pointers.move(event)
  match @grip {
    :pointing => @point_at(pixel_on_canvas(event))
    :waiting(_) => @grip = :waiting(pixel_on_canvas(event))
    :pinching => if @pointers.count() > 1 { return motion }
  }

  none
}

// Call this on each frame.
pub fn Hand.pass_time(edit self, now: F64) {
  if @grip is :waiting(pixel) and now - @landed >= longest_wait { @point_at(pixel) }
}

// Returns whether it was a tap, which makes the dog bark.
pub fn Hand.lift(edit self, event: PointerEvent) -> Bool {
  is_ignored = @is_spent(event) or @is_parked(event)
  @forget(event)
  if is_ignored { return false }
  is_tap = @pointers.lift(event) and is_at_most(event.time_stamp - @landed, longest_tap)
  if @grip is :waiting(_) { @point_at(pixel_on_canvas(event)) }
  if @pointers.count() == 0 { @grip = :pointing }
  is_tap
}

pub fn Hand.cancel(edit self, event: PointerEvent) {
  @forget(event)
  @pointers.cancel(event)
  if @pointers.count() == 0 { @grip = :pointing }
}

pub fn Hand.stop_aiming(edit self) { @aim = none }

// Call this at a swap. A pinch gives no orders anyway, so it goes on.
pub fn Hand.let_go_of_dog(edit self) {
  (@aim, @parked) = (none, Set.of([Device.mouse, :pen]))
  if @pointers.count() > 1 { return }
  for id in replace(edit @down, Set()) { @spent.add(id) }
  (@grip, @pointers) = (:pointing, gestures.Pointers())
}

// Call this before each move, with the pixel at which the worked dog is drawn.
pub fn Hand.reach_for_dog(edit self, event: PointerEvent, dog: Vector) {
  if @is_parked(event) and is_at_most((pixel_on_canvas(event) - dog).length(), take_up_pixels) {
    _ = @parked.swap_remove(device_of(event))
  }
}

// Whether this is a mouse or a hovering pen that has yet to take up the dog.
pub fn Hand.is_parked(self, event: PointerEvent) -> Bool {
  is_touching = device_of(event) != :mouse and (@down.has(event.id) or @spent.has(event.id))
  @parked.has(device_of(event)) and not is_touching
}

// Call this at a mousedown, which unlike a pointerdown comes even while another button is held. A
// browser may also make one up for a long press, but then the mouse wasn't the last thing used.
pub fn Hand.is_right_click(self, event: PointerEvent) -> Bool {
  event.button == 2 and @last_used == :mouse
}

fn Hand.is_spent(self, event: PointerEvent) -> Bool {
  device_of(event) != :mouse and @spent.has(event.id)
}

fn Hand.forget(edit self, event: PointerEvent) {
  if device_of(event) == :mouse { return }
  _ = @down.swap_remove(event.id)
  _ = @spent.swap_remove(event.id)
}

fn Hand.point_at(edit self, pixel: Vector) { (@grip, @aim) = (:pointing, pixel) }
fn pixel_on_canvas(event: PointerEvent) -> Vector { vec2(event.x, event.y) }

fn device_of(event: PointerEvent) -> Device {
  if event.touch { :finger } else if event.pen { :pen } else { :mouse }
}
