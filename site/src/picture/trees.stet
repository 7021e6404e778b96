// Birches and rowans in autumn leaf. A few stand by the beck, and the rest are beyond the boundary,
// where the sheep can't eat the seedlings. They hide nothing from a sheep.
import gpu
import graphics { RenderPass }
import shading { Quad, Rgb, Rgba, Vec2, direction, noise, random, sin, sqrt, srgb, vec2 }
import ../rules/land
import ../rules/point { moor_height, moor_width }
import ./light { Light }
import ./shadows { Caster }
import ./terrain { margin }

const leaves: [Rgb; 4] = [srgb(0xd9a836), srgb(0xc4732c), srgb(0xa8482c), srgb(0x8c9440)]

// How far south each tree by the beck stands.
const beck_trees: [F32; _] = [14, 22, 58, 64, 128, 178, 203, 211]

// A round clump of leaves. `rise` is the slope of the whole crown where it is.
pub data Bough { at: Vec2, radius: F32, rise: Vec2, color: Rgb }

pub fn all() -> List<Bough> {
  var boughs = List<Bough>()
  for k, y in beck_trees {
    plant(edit boughs, vec2(land.beck_x(y) + (if k % 2 == 0 { 7 } else { -7 }), y))
  }

  half = vec2(moor_width, moor_height) / 2
  for k in 0..1500 {
    offset = (vec2(random(2 * k), random(2 * k + 1)) * 2 - 1) * (half + margin)
    is_beyond = offset.x.abs() > half.x + 1 or offset.y.abs() > half.y + 1
    if is_beyond and noise(offset * 0.025) > 0.45 { plant(edit boughs, half + offset) }
  }

  boughs
}

// The boughs spiral in from the edge of the crown, so that the highest is drawn last.
fn plant(edit boughs: List<Bough>, trunk: Vec2) {
  seed = boughs.size
  (spread, color) = (2.6 + random(seed) * 1.8, leaves[(random(seed + 1) * 4).to_int_clamped(0, 3)])
  for k in reverse 0..14 {
    outward = direction(F32(k + seed) * 2.4) * sqrt(F32(k) / 14)
    boughs.push(Bough {
      at: trunk + outward * spread,
      radius: spread * (0.42 + random(seed + k) * 0.2),
      rise: outward * -0.8,
      color: color.mix(leaves[0], random(seed - k) * 0.3) * (1 - F32(k) * 0.03),
    })
  }
}

pub fn Bough.caster(self) -> Caster { Caster { at: @at, radius: @radius * 0.8, top: 3, bottom: 1 } }

pub fn draw(edit pass: RenderPass, boughs: gpu.Buffer<Bough>, light: Light) {
  pass.draw_quads(
    boughs,
    :alpha,
    bough => Quad.square(bough.at, bough.radius + 0.8),
    (pixel, bough) => bough.color_at(pixel.position_2d(), light),
  )
}

fn Bough.color_at(self, place: Vec2, light: Light) -> Rgba {
  offset = place - @at - vec2(0.14, 0.05) * sin(light.sky.time * 1.6 - @at.x * 0.4)
  leaf = noise(offset * 2.6 + @at * 3)
  lit = light.on(place, @rise - offset * (0.5 / @radius))
  (@color * lit * (0.7 + leaf * 0.5)).with_alpha(
    light.coverage(offset.length() - @radius + 0.6 - leaf)
  )
}
