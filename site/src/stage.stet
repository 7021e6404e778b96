// The canvas, and what lies over it.
import browser
import vectors { vec2 }
import extra/zoomable/buttons { Buttons }
import ./controls
import ./game
import ./rules/farms { Farm }
import ./rules/point { Vector }

pub view Stage() {
  <div class="stage">
    <canvas
      role="img"
      aria-label="A moor seen from above, with five stone pens and 2,500 sheep. The dog runs to the pointer, and barks at a click."
      on.mount={game.show_on(element)}
      on.pointerdown={controls.press(event)}
      on.pointermove={controls.move(event)}
      on.pointerup={controls.lift(event)}
      on.pointercancel={controls.cancel(event)}
      on.pointerleave={controls.leave()}
      on.wheel.prevent={controls.turn_wheel(event)}
    ></canvas>
    if game.gpu_state is :ready(_) {
      for farm in Farm.all {
        <PlaceName name={farm.hill} place={farm.summit.meters() + vec2(0.0, -7.0)}/>
        <PlaceName name={farm.title} place={farm.pen.meters()}/>
      }
    }
    <Buttons
      can_zoom_in={controls.lens.can_zoom_in()}
      can_zoom_out={controls.lens.can_zoom_out()}
      on.zoom={controls.zoom_by(value)}
    />
  </div>
}

view PlaceName(name: Str, place: Vector) {
  live pixel = controls.lens.pixel_of(place)

  <span class="place-name" style.left="{@pixel.x}px" style.top="{@pixel.y}px">{name}</span>
}
