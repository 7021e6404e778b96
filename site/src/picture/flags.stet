// Each farm flies its color from its summit and from both of its gateposts.
import gpu
import graphics { RenderPass }
import shading { Quad, Rgb, Rgba, Vec2, cos, sin, srgb, vec2 }
import ../rules/farms { Farm }
import ../rules/pens
import ./dyes
import ./light { Light }
import ./shadows { Caster }
import ./shapes { Paint }

const wind = vec2(0.945, 0.327)
const wood = srgb(0xe8d8b0)

pub data Flag { at: Vec2, length: F32, dye: Rgb }

pub fn all() -> List<Flag> {
  var flags = List<Flag>()
  for farm in Farm.all {
    dye = dyes.of(farm)
    flags.push(Flag { at: farm.summit.meters().to_f32(), length: 11, dye })
    for turn in [-pens.gate_spread, pens.gate_spread] {
      flags.push(Flag {
        at: pens.around(farm, turn, pens.wall_radius).meters().to_f32(),
        length: 6.5,
        dye,
      })
    }
  }

  flags
}

pub fn Flag.caster(self) -> Caster { Caster { at: @at, radius: 0.25, top: @length * 0.6 } }

pub fn draw(edit pass: RenderPass, flags: gpu.Buffer<Flag>, light: Light) {
  pass.draw_quads(
    flags,
    :premultiplied,
    flag => Quad.stroke(flag.at, flag.at + wind * flag.length, flag.length * 0.3),
    (pixel, flag) => flag.color_at(pixel.position_2d(), light),
  )
}

// A pennant tapers to a point, and waves run down it from the pole.
fn Flag.color_at(self, place: Vec2, light: Light) -> Rgba {
  spot = shapes.facing(place - @at, wind) / @length
  wave = spot.x * 9 - light.sky.time * 6 + @at.x
  outside = max((spot.y - sin(wave) * spot.x * 0.07).abs() - (1 - spot.x) * 0.2, -spot.x)
  var paint = Paint { pixel: light.pixel / @length }
  paint.add(outside - paint.pixel * 0.7, @dye * 0.15)
  paint.add(outside, @dye * (1 + cos(wave) * 0.25))
  paint.add(spot.length() - 0.05, wood)
  paint.lit_by(light.sky.haze() * 1.2 + 0.1)
}
