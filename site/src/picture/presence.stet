// A pale wash on the ground from which a sheep would see a dog and mind him. Walls cut it off.
import gpu
import graphics { RenderPass }
import shading { Quad, Rgba, Vec2, exp, rgb, smoothstep }
import ../rules/dog { Dog, bark_ticks }
import ../rules/point { Point }
import ../rules/walls { Wall }
import ./light { Light }

const glow = rgb(1, 0.9, 0.62)

// `bark` falls from 1.0 to 0.0 as the ring of a bark spreads.
pub data Presence { at: Vec2 = Vec2.zero(), reach: F32 = 0, bark: F32 = 0 }

// The ends of a stretch of wall, measured from the dog.
data Screen { from: Vec2, to: Vec2 }

// The dog's reach changes at once, but the wash takes a moment to catch up.
pub fn Presence.follow(edit self, dog: Dog, progress: F64, seconds: F32) {
  @at = dog.drawn_at(progress).to_f32()
  @reach += (F32(dog.stance.reach) - @reach) * (1 - exp(-seconds * 9))
  @bark = max(F32(dog.bark_ticks_left) - F32(progress), 0) / bark_ticks
}

pub fn Presence.draw(self, edit pass: RenderPass, stone: [Wall], light: Light) {
  var nearby = List<Screen>()
  walls.each_stretch_near(stone, Point.near(@at.to_f64()), F64(@reach), stretch => {
    nearby.push(Screen {
      from: stretch.from.meters().to_f32() - @at,
      to: stretch.to.meters().to_f32() - @at,
    })
  })

  screens = gpu.Buffer.of(nearby)
  pass.draw_quads(
    gpu.Buffer.of([self]),
    :add,
    wash => Quad.square(wash.at, wash.reach + 1),
    (pixel, wash) => {
      offset = pixel.position_2d() - wash.at
      for screen in screens.items() {
        if screen.hides(offset) { return none }
      }

      glow.with_alpha(wash.strength_at(offset.length(), light))
    },
  )
}

fn Screen.hides(self, offset: Vec2) -> Bool {
  is_between_ends = @from.cross(offset) * offset.cross(@to) >= 0
  is_beyond = (@to - @from).cross(offset - @from) * @from.cross(@to) < 0
  is_between_ends and is_beyond
}

fn Presence.strength_at(self, distance: F32, light: Light) -> F32 {
  wash = 0.03 + smoothstep(12, 0, distance) * 0.1
  rim = smoothstep(light.pixel * 2.5, 0, @reach - distance) * 0.14
  ring = smoothstep(2, 0, (distance - @reach * (1 - @bark * @bark)).abs()) * @bark * 0.4
  (wash + rim + ring) * light.coverage(distance - @reach)
}
