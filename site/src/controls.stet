// What the player has asked for: where to look, and what the dogs should do.
import extra/gestures
import ./camera { Camera }
import ./hand { Hand }
import ./pause
import ./rules/brace { Brace, each_dog }
import ./rules/dog { Dog }
import ./rules/orders { Orders }
import ./rules/point { Point, Vector }

// `places` is where each dog was last drawn, in meters. The worked dog `is_waiting` if he has had
// no order since a swap, or since a pointer moved that he isn't heeding.
data Controls {
  lens: Camera = Camera(),
  orders: Orders = Orders(),
  hand: Hand = Hand(),
  places: Brace<Vector> = each_dog(name => name.start.meters()),
  is_waiting: Bool = false,
}

var state = Controls {}

// A view that reads one of these isn't drawn again when the others change.
pub live lens = @state.lens
pub live orders = @state.orders
pub live places = @state.places
pub live is_waiting = @state.is_waiting

// Call this as each day begins.
pub fn reset(frame: Vector) { @state = Controls { lens: Camera(frame) } }

// Call this on each frame, after its ticks.
pub fn keep_up(frame: Vector, dogs: Brace<Dog>, progress: F64, seconds: F64, now: F64) {
  @state.lens.resize(frame)
  @state.places = each_dog(name => dogs.of(name).drawn_at(progress))
  @state.lens.follow_dog(dogs.of(@state.orders.worked), progress, seconds)
  @state.hand.pass_time(now)
  follow_aim()
}

// Moves the worked dog's goal by some meters, and stops it from following the pointer until that
// moves.
pub fn nudge(offset: Vector) {
  @state.hand.stop_aiming()
  send(Point.near(@state.orders.goal().meters() + offset))
}

pub fn swap() {
  if pause.is_on() { return }
  @state.orders.swap()
  @state.hand.let_go_of_dog()
  @state.is_waiting = true
  @state.lens.turn_to(@state.places.of(@state.orders.worked))
}

pub fn bark() {
  @state.orders.bark()
  @state.is_waiting = false
}

pub fn take_barks() -> Brace<Bool> { @state.orders.take_barks() }
pub fn zoom_by(scale: F64) { @state.lens.zoom_by(scale) }

// ## The pointer

pub fn press(event: PointerEvent) {
  if @state.hand.press(event) { bark() }
  follow_aim()
}

pub fn move(event: PointerEvent) {
  match @state.hand.move(event, @state.lens.pixel_of(@state.places.of(@state.orders.worked))) {
    :nothing => {}
    :show_dog_waiting => @state.is_waiting = true
    :move_view(motion) => @state.lens.follow(motion)
  }

  follow_aim()
}

pub fn lift(event: PointerEvent) {
  if @state.hand.lift(event) { bark() }
  follow_aim()
}

pub fn is_right_click(event: PointerEvent) -> Bool { @state.hand.is_right_click(event) }
pub fn cancel(event: PointerEvent) { @state.hand.cancel(event) }
pub fn leave() { @state.hand.stop_aiming() }

pub fn turn_wheel(event: PointerEvent) {
  @state.lens.follow(gestures.wheel(event, always_zooms: true))
}

// As the view slides, the place under the pointer changes.
fn follow_aim() {
  if @state.hand.aim() is some(pixel) { send(Point.near(@state.lens.place_at(pixel))) }
}

fn send(goal: Point) {
  @state.orders.send(goal)
  @state.is_waiting = false
}
