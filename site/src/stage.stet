// The canvas, and what lies over it.
import browser
import extra/zoomable/buttons { Buttons }
import ./controls
import ./game

pub view Stage() {
  <div class="stage">
    <canvas
      role="img"
      aria-label="A moor seen from above, with five stone pens and 2,500 sheep. The dog runs to the pointer, and barks at a click."
      on.mount={game.show_on(element)}
      on.pointerdown={controls.press(event)}
      on.pointermove={controls.move(event)}
      on.pointerup={controls.lift(event)}
      on.pointercancel={controls.cancel(event)}
      on.pointerleave={controls.leave()}
      on.wheel.prevent={controls.turn_wheel(event)}
    ></canvas>
    <Buttons
      can_zoom_in={controls.lens.can_zoom_in()}
      can_zoom_out={controls.lens.can_zoom_out()}
      on.zoom={controls.zoom_by(value)}
    />
  </div>
}
