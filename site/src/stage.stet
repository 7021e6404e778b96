// The canvas, and what lies over it.
import browser
import vectors { vec2 }
import extra/zoomable/buttons { Buttons }
import ./controls
import ./game
import ./gpu_search
import ./rules/farms { Farm }
import ./rules/pens
import ./scoreboard { Dye }
import ./signs { DogSigns }

// In a small picture the names shrink to this many meters, or they'd reach other pens.
const largest_letters = 10.0

pub view Stage() {
  <div class="stage">
    <canvas
      role="img"
      aria-label="A moor seen from above, with five stone pens and {game.sheep_in_all.with_commas()} sheep. The dog that you're working runs to the pointer, and barks at a click. A right click swaps dogs."
      on.mount={game.show_on(element)}
      on.pointerdown={controls.press(event)}
      on.pointermove={controls.move(event)}
      on.pointerup={controls.lift(event)}
      on.pointercancel={controls.cancel(event)}
      on.pointerleave={controls.leave()}
      on.mousedown={if controls.is_right_click(event) { controls.swap() }}
      on.contextmenu={event.prevent_default()}
      on.wheel.prevent={controls.turn_wheel(event)}
    ></canvas>
    if gpu_search.state is :ready(_) {
      <PlaceNames/>
      <DogSigns/>
    }
    <Buttons
      can_zoom_in={controls.lens.can_zoom_in()}
      can_zoom_out={controls.lens.can_zoom_out()}
      on.zoom={controls.zoom_by(value)}
    />
  </div>
}

// A pen's name hangs from its ring on the south side, where none has its gate.
view PlaceNames() {
  live pixels_per_meter =
    controls.lens.pixel_of(vec2(1.0, 0.0)).x - controls.lens.pixel_of(vec2(0.0, 0.0)).x

  <div style.font-size="min(0.9rem, {largest_letters * @pixels_per_meter}px)">
    for farm in Farm.all {
      hill = controls.lens.pixel_of(farm.summit.meters() + vec2(0.0, -7.0))
      pen = controls.lens.pixel_of(farm.pen.meters() + vec2(0.0, pens.wall_radius + 2.5))
      <span class="place-name" style.left="{hill.x}px" style.top="{hill.y}px">{farm.hill}</span>
      <span class="place-name pen-name" style.left="{pen.x}px" style.top="{pen.y}px">
        <Dye farm={farm}/>{farm.title}
      </span>
    }
  </div>
}
