// Signs over the moor that tell of the dogs. The pointer goes through them all.
import icons { Icon }
import ./controls
import ./hand { take_up_pixels }

// A marker that's within this many pixels of the right edge stays above the zoom buttons.
const buttons_width = 230.0
const buttons_height = 52.0

pub view DogSigns() {
  if controls.is_waiting { <Waiting/> }
  <Marker/>
}

// The circle is where the mouse takes him up.
view Waiting() {
  live name = controls.orders.worked
  live pixel = controls.lens.pixel_of(controls.places.of(@name))
  live share = @pixel / controls.lens.frame

  <div
    class="waiting"
    class.low={@share.y > 0.5}
    style.left="{@pixel.x}px"
    style.top="{@pixel.y}px"
    style.width="{take_up_pixels * 2.0}px"
  >
    <span
      class="dog-sign"
      role="status"
      style.left="{@share.x * 100.0}%"
      style.translate="{@share.x * -100.0}%"
    >
      "{@name.title} is waiting for you"
    </span>
  </div>
}

// It's as far along its own size as along the frame's, so all of it shows, even in a corner.
view Marker() {
  live name = controls.orders.worked.other()

  if controls.lens.bearing_of(controls.places.of(@name)) is some(bearing) {
    (across, down) = (bearing.edge.x * 100.0, bearing.edge.y * 100.0)
    is_by_buttons = (1.0 - bearing.edge.x) * controls.lens.frame.x < buttons_width
    <span
      class="dog-sign marker marker-{@name.name}"
      style.left="{across}%"
      style.top="min({down}%, 100% - {if is_by_buttons { buttons_height } else { 0.0 }}px)"
      style.translate="{-across}% {-down}%"
    >
      {@name.title}
      <i style.rotate="{bearing.angle}rad"><Icon name={icons.arrow_right}/></i>
    </span>
  }
}
