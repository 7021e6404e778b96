// A skein of geese, which crosses the moor on its way south every so often. They have no state,
// since the time alone says where they are.
import gpu
import graphics { RenderPass }
import shading { Quad, Rgba, Vec2, direction, floor, fract, sin, srgb, vec2 }
import ./light { Light }
import ./shadows { Caster }
import ./shapes { Paint, oval, stroke }

const seconds_between_skeins = 70
const back = srgb(0xb8b0a2)
const wingtip = srgb(0x403a36)

// `beat` runs from -1.0 to 1.0 as the wings go up and down.
pub data Goose { at: Vec2, heading: Vec2, beat: F32 }

pub fn skein(time: F32) -> List<Goose> {
  passes = time / seconds_between_skeins
  heading = direction(1.57 + sin(floor(passes) * 2.4) * 0.8)
  leader = vec2(200 + sin(floor(passes) * 4.1) * 90, 112) + heading * ((fract(passes) - 0.5) * 1100)
  List.filled_by(11, k => {
    rank = F32(k) - 5
    behind = rank.abs() * 5 + sin(time * 0.7 + rank) * 0.7
    Goose {
      at: leader - heading * behind + heading.perpendicular() * (rank * 3.6),
      heading,
      beat: sin(time * 8 - rank.abs()),
    }
  })
}

pub fn Goose.caster(self) -> Caster { Caster { at: @at, radius: 0.8, top: 12.5, bottom: 12 } }

pub fn draw(edit pass: RenderPass, geese: gpu.Buffer<Goose>, light: Light) {
  pass.draw_quads(
    geese,
    :premultiplied,
    goose => Quad.square(goose.at, 3.4),
    (pixel, goose) => goose.color_at(pixel.position_2d(), light),
  )
}

fn Goose.color_at(self, place: Vec2, light: Light) -> Rgba {
  spot = shapes.facing(place - @at, @heading)
  folded = vec2(spot.x, spot.y.abs())
  (wrist, tip) = (vec2(0.3, 1.3 + @beat * 0.2), vec2(-0.5, 2.3 + @beat * 0.6))
  var paint = Paint { pixel: light.pixel }
  paint.add(stroke(folded, wrist, tip, 0.24), wingtip)
  paint.add(stroke(folded, Vec2.zero(), wrist, 0.4), back)
  paint.add(stroke(spot, Vec2.zero(), vec2(2, 0), 0.17), wingtip)
  paint.add(oval(spot + vec2(0.2, 0), vec2(1.2, 0.42)), back * 1.3)
  paint.lit_by(light.sky.haze() * 1.3)
}
