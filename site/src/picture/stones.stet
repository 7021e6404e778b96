// The walls, built a stone at a time along the same lines that the sheep can't see past.
import gpu
import graphics { RenderPass }
import shading { Quad, Rgba, Vec2, direction, noise, random, smoothstep, srgb, vec2 }
import ../rules/line { Line }
import ../rules/walls { Wall }
import ./light { Light }
import ./shadows { Caster }
import ./shapes

const slate = srgb(0x73777c)
const limestone = srgb(0xb4b0a6)
const lichen = srgb(0x9aa068)

// `size` is half of its length and half of its width. `tone` runs from 0.0 to 1.0.
pub data Stone { at: Vec2, heading: Vec2, size: Vec2, height: F32, tone: F32 }

pub fn of_walls(walls: [Wall]) -> List<Stone> {
  var stones = List<Stone>()
  for wall in walls {
    // Two rows of large stones make the faces, and a row of thin ones is set on edge along the top.
    for stretch in wall.stretches {
      for aside in [-0.45, 0.45] {
        lay_row(edit stones, stretch, F32(aside), vec2(0.65, 0.5), 0.9)
      }
    }

    for stretch in wall.stretches { lay_row(edit stones, stretch, 0, vec2(0.42, 0.55), 1.7) }
  }

  stones
}

fn lay_row(edit stones: List<Stone>, stretch: Line, aside: F32, size: Vec2, height: F32) {
  (start, span) = (stretch.from.meters().to_f32(), stretch.from.to(stretch.to).to_f32())
  along = span.normalize_or_zero()
  count = (span.length() / (size.x * 1.7)).ceil().to_int_clamped(1, 9999)
  for k in 0..count {
    seed = stones.size * 4
    stones.push(Stone {
      at: start
        + span * ((F32(k) + 0.5) / F32(count))
        + along.perpendicular() * (aside + random(seed) * 0.24 - 0.12),
      heading: along.rotate(direction(random(seed + 1) * 0.5 - 0.25)),
      size: size * (0.85 + random(seed + 2) * 0.35),
      height,
      tone: random(seed + 3),
    })
  }
}

// A heap of stones, which spirals inward as it rises.
pub fn cairn(at: Vec2, radius: F32) -> List<Stone> {
  List.filled_by(20, k => {
    (heading, risen) = (direction(F32(k) * 2.4), F32(k) / 20)
    Stone {
      at: at + heading * (radius * (1 - risen)),
      heading,
      size: vec2(0.75, 0.6),
      height: 0.6 + risen * 1.6,
      tone: random(k),
    }
  })
}

pub fn Stone.caster(self) -> Caster { Caster { at: @at, radius: @size.y * 1.1, top: @height } }

pub fn draw(edit pass: RenderPass, stones: gpu.Buffer<Stone>, light: Light) {
  pass.draw_quads(
    stones,
    :alpha,
    stone => Quad.square(stone.at, stone.size.length() + light.pixel),
    (pixel, stone) => stone.color_at(pixel.position_2d(), light),
  )
}

// A stone is a rectangle with round corners and a flat top. Low ones are in the shade of the rest.
fn Stone.color_at(self, place: Vec2, light: Light) -> Rgba {
  corner = @size.y * 0.6
  outside =
    (shapes.facing(place - @at, @heading).abs() - @size + corner).max(Vec2.zero()).length() - corner
  edge = smoothstep(-corner, 0, outside)
  color = slate.mix(limestone, @tone).mix(lichen, smoothstep(0.6, 0.85, noise(place * 2.7)) * 0.6)
  lit = light.on(place, (@at - place).normalize_or_zero() * edge)
    * (min(0.4 + @height * 0.35, 1) - edge * 0.25)
  (color * lit).with_alpha(light.coverage(outside))
}
