// The button in the bar that swaps the dogs.
import ./controls
import ./game

// In milliseconds, this is when a phone takes a press to be a long one.
const long_press = 500.0

// A browser makes no click of a finger's tap while another finger is on the moor. So a finger swaps
// as it's lifted, and any click that follows is passed over.
pub view SwapButton() {
  var finger_landed: F64? = none

  fn lift(event: PointerEvent) {
    landed = @finger_landed else return
    is_inside = 0.0 <= event.x <= event.width and 0.0 <= event.y <= event.height
    if is_inside and event.time_stamp - landed < long_press { game.swap_dogs() }
  }

  // A key that works a button also sends a click, but one that counts no presses.
  fn click(event: PointerEvent) {
    if @finger_landed.take() is none or event.click_count == 0 { game.swap_dogs() }
  }

  <button
    class="swap"
    on.pointerdown={@finger_landed = if event.touch { event.time_stamp } else { none }}
    on.pointerup={if event.touch { lift(event) }}
    on.click={click(event)}
  >
    "Work {controls.orders.worked.other().title}"
  </button>
}
