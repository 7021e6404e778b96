// The canvas, and what the pointer does on it.
import browser
import vectors { vec2 }
import extra/gestures
import ./game

pub view Stage() {
  var pointers = gestures.Pointers()

  <canvas
    role="img"
    aria-label="A moor seen from above, with five stone pens and 2,500 sheep. The dog runs to the pointer, and barks at a click."
    on.mount={game.show_on(element)}
    on.pointerdown={
      @pointers.press(event)
      game.send_dog(vec2(event.x, event.y))
    }
    on.pointermove={
      _ = @pointers.move(event)
      game.send_dog(vec2(event.x, event.y))
    }
    on.pointerup={if @pointers.lift(event) { game.bark() }}
    on.pointercancel={@pointers.cancel(event)}
  ></canvas>
}
