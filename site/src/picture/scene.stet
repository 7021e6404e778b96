// Draws a day on the moor, from the ground upward.
import browser
import graphics { Frame }
import shading { Camera2d, black }
import ../rules/day { Day }
import ../rules/pace { tick_seconds }
import ./ground
import ./light { Light }
import ./sky { Sky }
import ./terrain { Terrain }

// All that's kept on the GPU. It can be made again from a Day, so losing the GPU loses nothing.
pub type Scene { terrain: Terrain }

pub fn Scene.new() -> Scene { Scene { terrain: Terrain() } }

// Frames come more often than ticks. `progress` runs from 0.0 at one tick to 1.0 at the next.
pub fn Scene.draw(self, canvas: HTMLCanvasElement, view: Camera2d, day: Day, progress: F64) {
  var frame = Frame(canvas)
  sky = Sky.at(F32(day.seconds() + progress * tick_seconds))
  light = Light(edit frame, sky, view, @terrain)
  frame.render_to_screen(black, (edit pass) => {
    pass.camera = view
    ground.draw(edit pass, @terrain, light)
    pass.fill_with_alpha(:alpha, pixel => sky.haze().with_alpha(light.mist(pixel.position_2d())))
  })
}
