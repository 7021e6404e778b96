// What the player has asked for: where to look, and what the dogs should do.
import extra/gestures
import ./camera { Camera }
import ./hand { Hand }
import ./pause
import ./rules/brace { Brace, each_dog }
import ./rules/dog { Dog }
import ./rules/orders { Orders }
import ./rules/point { Point, Vector }

pub var lens = Camera()
pub var orders = Orders()
var hand = Hand()

// Where each dog was last drawn, in meters.
pub var places = each_dog(name => name.start.meters())

// The worked dog has had no order since a swap, or since a pointer moved that he isn't heeding.
pub var is_waiting = false

pub fn reset(frame: Vector) {
  @lens = Camera(frame)
  @orders = Orders()
  @hand = Hand()
  @is_waiting = false
  @places = each_dog(name => name.start.meters())
}

// Call this on each frame, after its ticks.
pub fn keep_up(frame: Vector, dogs: Brace<Dog>, progress: F64, seconds: F64, now: F64) {
  @lens.resize(frame)
  @places = each_dog(name => dogs.of(name).drawn_at(progress))
  @lens.follow_dog(dogs.of(@orders.worked), progress, seconds)
  @hand.pass_time(now)
  follow_aim()
}

// Moves the worked dog's goal by some meters, and stops it from following the pointer until that
// moves.
pub fn nudge(offset: Vector) {
  @hand.stop_aiming()
  send(Point.near(@orders.goal().meters() + offset))
}

pub fn swap() {
  if pause.is_on() { return }
  @orders.swap()
  @hand.let_go_of_dog()
  @is_waiting = true
  @lens.turn_to(@places.of(@orders.worked))
}

pub fn bark() {
  @orders.bark()
  @is_waiting = false
}

pub fn take_barks() -> Brace<Bool> { @orders.take_barks() }
pub fn zoom_by(scale: F64) { @lens.zoom_by(scale) }

// ## The pointer

pub fn press(event: PointerEvent) {
  if @hand.press(event) { bark() }
  follow_aim()
}

pub fn move(event: PointerEvent) {
  match @hand.move(event, @lens.pixel_of(@places.of(@orders.worked))) {
    :nothing => {}
    :show_dog_waiting => @is_waiting = true
    :move_view(motion) => @lens.follow(motion)
  }

  follow_aim()
}

pub fn lift(event: PointerEvent) {
  if @hand.lift(event) { bark() }
  follow_aim()
}

pub fn is_right_click(event: PointerEvent) -> Bool { @hand.is_right_click(event) }
pub fn cancel(event: PointerEvent) { @hand.cancel(event) }
pub fn leave() { @hand.stop_aiming() }
pub fn turn_wheel(event: PointerEvent) { @lens.follow(gestures.wheel(event, always_zooms: true)) }

// As the view slides, the place under the pointer changes.
fn follow_aim() {
  if @hand.aim() is some(pixel) { send(Point.near(@lens.place_at(pixel))) }
}

fn send(goal: Point) {
  @orders.send(goal)
  @is_waiting = false
}
