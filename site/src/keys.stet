// The keyboard, which can do all that the pointer does.
import vectors { vec2 }
import widgets/shortcuts { Command }
import ./controls
import ./pause

pub type Order = north | south | west | east | bark | swap | closer | farther | pause

// As a constant, this would keep the claim in app.stet from being proved.
pub fn commands() -> List<Command<Order>> {
  [
    Command { id: :north, label: "Send the dog north", keys: "up" },
    Command { id: :south, label: "Send the dog south", keys: "down" },
    Command { id: :west, label: "Send the dog west", keys: "left" },
    Command { id: :east, label: "Send the dog east", keys: "right" },
    Command { id: :closer, label: "Zoom in", keys: "z" },
    Command { id: :farther, label: "Zoom out", keys: "x" },
    Command { id: :bark, label: "Bark", keys: "b" },
    Command { id: :swap, label: "Swap dogs", keys: "s" },
    Command { id: :pause, label: "Pause", keys: "p" },
  ]
}

// Each press of an arrow sends the dog this many meters farther.
const stride = 6.0

var listener = shortcuts.Listener()

pub fn press(event: KeyEvent) {
  order = @listener.press(event, commands()) else return
  match order {
    :north => controls.nudge(vec2(0.0, -stride))
    :south => controls.nudge(vec2(0.0, stride))
    :west => controls.nudge(vec2(-stride, 0.0))
    :east => controls.nudge(vec2(stride, 0.0))
    :bark => controls.bark()
    :swap => if not event.repeat { controls.swap() }
    :closer => controls.zoom_by(2.0)
    :farther => controls.zoom_by(0.5)
    :pause => pause.open_count(:on_request)
  }
}
