// A shepherd stands by each gate in the farm's color, and turns to watch the worked dog.
import gpu
import graphics { RenderPass }
import shading { Quad, Rgb, Rgba, Vec2, srgb, vec2 }
import ../rules/farms { Farm }
import ../rules/pens
import ./dyes
import ./light { Light }
import ./shadows { Caster }
import ./shapes { Paint, oval, stroke }

const hat_cloth = srgb(0xc9b68c)
const hazel = srgb(0xead9b0)
const skin = srgb(0xe0a984)

pub data Shepherd { at: Vec2, heading: Vec2, coat: Rgb }

pub fn watching(dog: Vec2) -> List<Shepherd> {
  Farm.all.map(farm => {
    at = pens.around(farm, -pens.gate_spread - 0.25, pens.wall_radius + 5.0).meters().to_f32()
    Shepherd { at, heading: (dog - at).normalize() else vec2(1, 0), coat: dyes.of(farm) }
  })
}

pub fn Shepherd.caster(self) -> Caster { Caster { at: @at, radius: 1, top: 3 } }

pub fn draw(edit pass: RenderPass, shepherds: gpu.Buffer<Shepherd>, light: Light) {
  pass.draw_quads(
    shepherds,
    :premultiplied,
    shepherd => Quad.square(shepherd.at, 4.2),
    (pixel, shepherd) => shepherd.color_at(pixel.position_2d(), light),
  )
}

// From above there's a crook, an arm, a pair of shoulders and a flat hat.
fn Shepherd.color_at(self, place: Vec2, light: Light) -> Rgba {
  spot = shapes.facing(place - @at, @heading)
  hand = vec2(1.2, 1.4)
  var paint = Paint { pixel: light.pixel }
  paint.add(stroke(spot, vec2(-1.2, 1.9), vec2(3, 1.05), 0.1), hazel)
  paint.add(max(oval(spot - vec2(3, 0.7), vec2(0.35, 0.35)).abs() - 0.1, 2.85 - spot.x), hazel)
  paint.add(oval(spot - hand, vec2(0.28, 0.28)), skin)
  paint.add(stroke(spot, vec2(0, 1.1), hand - vec2(0.4, 0), 0.36), @coat * 0.8)
  paint.add(oval(spot, vec2(0.9, 1.6)), @coat)
  paint.add(oval(spot - vec2(0.65, 0), vec2(0.45, 0.48)), hat_cloth * 0.6)
  paint.add(oval(spot - vec2(0.2, 0), vec2(0.62, 0.58)), hat_cloth)
  paint.lit_by(light.on(place, (@at - place) * 0.3) * 0.6 + light.sky.haze() * 0.4)
}
