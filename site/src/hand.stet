// What the player means by a mouse, a pen or some fingers on the canvas. This decides which
// pointers the worked dog heeds, and leaves it to a Grip to say what those are doing.
import extra/gestures { Motion }
import ./grip { Grip, pixel_on_canvas }
import ./rounding { is_at_most }
import ./rules/point { Vector }

// After a swap, a mouse or a hovering pen has to come this near to the dog to steer him.
pub const take_up_pixels = 40.0

type Device = mouse | pen | finger

// After a swap, a mouse or a hovering pen is `parked` until it takes up the dog, and a finger or a
// pen that was down is `spent` until it's lifted. Neither gives any orders.
type Standing = heeded | parked | spent

// What the page has to do about a move, besides following the aim.
pub type Response = nothing | show_dog_waiting | move_view(Motion)

// Each pointer has one standing. `down` has that of each finger or pen that's down, by its id.
// `last_used` only serves to tell a right click from a long press.
pub type Hand {
  mouse: Standing = :heeded,
  hovering_pen: Standing = :heeded,
  down: Map<Int, Standing> = Map(),
  grip: Grip,
  last_used: Device = :mouse,
}

pub fn Hand.new() -> Hand { Hand { grip: Grip() } }

// The pixel that the dog is being sent to.
pub fn Hand.aim(self) -> Vector? { @grip.aim }

// Returns whether the dog should bark.
pub fn Hand.press(edit self, event: PointerEvent) -> Bool {
  @last_used = device_of(event)
  if @last_used == :mouse { return @click(event) }
  @touch(event)
  false
}

// `dog` is the pixel at which the worked dog is drawn.
pub fn Hand.move(edit self, event: PointerEvent, dog: Vector) -> Response {
  @last_used = device_of(event)
  match @standing_of(event) {
    :heeded => {}
    :parked if is_at_most((pixel_on_canvas(event) - dog).length(), take_up_pixels) => @unpark(event)
    :parked => return :show_dog_waiting
    :spent => return :nothing
  }

  if @grip.move(event) is some(motion) { :move_view(motion) } else { :nothing }
}

// Returns whether it was a tap, which makes the dog bark.
pub fn Hand.lift(edit self, event: PointerEvent) -> Bool {
  is_heeded = @standing_of(event) == :heeded
  @forget(event)
  is_heeded and @grip.lift(event)
}

pub fn Hand.cancel(edit self, event: PointerEvent) {
  @forget(event)
  @grip.cancel(event)
}

// Call this on each frame, with its time in milliseconds.
pub fn Hand.pass_time(edit self, now: F64) { @grip.pass_time(now) }

pub fn Hand.stop_aiming(edit self) { @grip.stop_aiming() }

// Call this at a swap. A pinch gives no orders anyway, so it goes on.
pub fn Hand.let_go_of_dog(edit self) {
  (@mouse, @hovering_pen) = (:parked, :parked)
  @stop_aiming()
  if @grip.has_several_touches() { return }
  for _, edit standing in @down { standing = :spent }
  @grip = Grip()
}

// Call this at a mousedown, which unlike a pointerdown comes even while another button is held. A
// browser may also make one up for a long press, but then the mouse wasn't the last thing used.
pub fn Hand.is_right_click(self, event: PointerEvent) -> Bool {
  event.button == 2 and @last_used == :mouse
}

fn Hand.standing_of(self, event: PointerEvent) -> Standing {
  match device_of(event) {
    :mouse => @mouse
    :pen => @down.get(event.id) else @hovering_pen
    :finger => @down.get(event.id) else :heeded
  }
}

// A mouse steers without being pressed, so each click is a bark. But the one that takes up a dog
// only sends him.
fn Hand.click(edit self, event: PointerEvent) -> Bool {
  was_heeded = @mouse == :heeded
  if event.button == 2 or (event.button != 0 and not was_heeded) { return false }
  @unpark(event)
  @grip.point_at(pixel_on_canvas(event))
  event.button == 0 and was_heeded
}

// A new press of a finger or a pen is always heeded. It has to be down to steer, so it's only a
// bark if it turns out to be a tap.
fn Hand.touch(edit self, event: PointerEvent) {
  @unpark(event)
  @down[event.id] = :heeded
  @grip.land(event)
}

fn Hand.unpark(edit self, event: PointerEvent) {
  match device_of(event) {
    :mouse => @mouse = :heeded
    :pen => @hovering_pen = :heeded
    :finger => {}
  }
}

fn Hand.forget(edit self, event: PointerEvent) {
  if device_of(event) != :mouse { _ = @down.swap_remove(event.id) }
}

fn device_of(event: PointerEvent) -> Device {
  if event.touch { :finger } else if event.pen { :pen } else { :mouse }
}
