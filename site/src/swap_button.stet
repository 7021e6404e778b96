// The button in the bar that swaps the dogs.
import vectors { vec2 }
import ./controls
import ./rules/point { Vector }

// In milliseconds, this is when a phone takes a press to be a long one.
const long_press = 500.0

// A browser still takes a press for a tap if the finger slips by this many pixels.
const longest_slip = 15.0

data Landing { pixel: Vector, time: F64 }

fn pixel_in_window(event: PointerEvent) -> Vector { vec2(event.client_x, event.client_y) }

// A browser makes no click of a finger's tap while another finger is on the moor. So a finger swaps
// as it's lifted, and any click that follows is passed over.
pub view SwapButton() {
  var finger: Landing? = none

  fn press(event: PointerEvent) {
    @finger = if event.touch {
      Landing { pixel: pixel_in_window(event), time: event.time_stamp }
    } else {
      none
    }
  }

  // The browser gives the button a fingertip that only overlaps it, so a tap needn't be inside.
  fn lift(event: PointerEvent) {
    landed = @finger else return
    is_inside = 0.0 <= event.x <= event.width and 0.0 <= event.y <= event.height
    has_slid_off = not is_inside and (pixel_in_window(event) - landed.pixel).length() > longest_slip
    if not has_slid_off and event.time_stamp - landed.time < long_press { controls.swap() }
  }

  // A key that works a button also sends a click, but one that counts no presses.
  fn click(event: PointerEvent) {
    if @finger.take() is none or event.click_count == 0 { controls.swap() }
  }

  <button
    class="swap"
    on.pointerdown={press(event)}
    on.pointerup={if event.touch { lift(event) }}
    on.click={click(event)}
  >
    "Work {controls.orders.worked.other().title}"
  </button>
}
