// Draws a day on the moor, from the ground upward.
import browser
import gpu
import graphics { Frame }
import shading { Camera2d, black, transparent }
import ../rules/day { Day }
import ../rules/pace { tick_seconds }
import ./fleeces { Fleece }
import ./ground
import ./light { Light }
import ./shadows { Caster }
import ./sky { Sky }
import ./stones { Stone }
import ./terrain { Terrain }

// All that's kept on the GPU. It can be made again from a Day, so losing the GPU loses nothing.
pub type Scene { terrain: Terrain, stonework: gpu.Buffer<Stone>, fixed_casters: gpu.Buffer<Caster> }

pub fn Scene.new(day: Day) -> Scene {
  stonework = stones.of_walls(day.moor.walls)
  Scene {
    terrain: Terrain(),
    stonework: gpu.Buffer.of(stonework),
    fixed_casters: gpu.Buffer.of(stonework.map(stone => stone.caster())),
  }
}

// Frames come more often than ticks. `progress` runs from 0.0 at one tick to 1.0 at the next.
pub fn Scene.draw(self, canvas: HTMLCanvasElement, view: Camera2d, day: Day, progress: F64) {
  var frame = Frame(canvas)
  sky = Sky.at(F32(day.seconds() + progress * tick_seconds))
  light = Light(edit frame, sky, view, @terrain)
  flock = day.flock.sheep.map(sheep => Fleece.of(sheep, progress, sky.time))
  shade = frame.render_to_texture(
    frame.width,
    frame.height,
    transparent,
    format: :r8,
    (edit pass) => {
      pass.camera = view
      shadows.draw(edit pass, @fixed_casters, light)
      shadows.draw(edit pass, gpu.Buffer.of(flock.map(sheep => sheep.caster())), light)
    },
  )

  frame.render_to_screen(black, (edit pass) => {
    pass.camera = view
    ground.draw(edit pass, @terrain, shade, light)
    stones.draw(edit pass, @stonework, light)
    fleeces.draw(edit pass, gpu.Buffer.of(flock), light)
    pass.fill_with_alpha(:alpha, pixel => sky.haze().with_alpha(light.mist(pixel.position_2d())))
  })
}
