// Keeps a dialog that opens by itself from clicks and taps that were meant for the dog.
import browser
import ./rounding { is_under }

const shielded_milliseconds = 1000.0

// A press that began in the first second, or before it, reaches nothing in here and doesn't move
// the focus, however late it ends.
pub view Shield(children: view()) {
  var opened = window.performance.now()
  var is_press_early = true

  // A key that works a button also sends a click, but one whose `detail` counts no presses.
  fn stop_if_early(event: UIEvent) {
    if not @is_press_early or event.detail == 0 { return }
    event.prevent_default()
    event.stop_propagation()
  }

  fn listen(element: HTMLElement) {
    element.on_mousedown(event => stop_if_early(event), capture: true)
    element.on_click(event => stop_if_early(event), capture: true)
  }

  <div
    on.mount={listen(element)}
    on.pointerdown={@is_press_early = is_under(event.time_stamp - @opened, shielded_milliseconds)}
  >
    children()
  </div>
}
