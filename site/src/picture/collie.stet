// A dog as he's seen from above: a black or tan collie with a white ruff, blaze, paws and tail tip.
import gpu
import graphics { RenderPass }
import shading { Quad, Rgb, Rgba, Vec2, gray, noise, saturate, sin, smoothstep, srgb, vec2 }
import ../rules/brace { Name }
import ../rules/dog { Dog }
import ../rules/walls { Wall }
import ./light { Light }
import ./shadows { Caster }
import ./shapes { Paint, oval, stroke }

const soot = srgb(0x17161a)
const tan = srgb(0xd98632)
const ruff = srgb(0xffffff)
const halo = srgb(0xfff3d0)

// The worked dog has a ring round him. This is its radius, as a multiple of his size.
const ring_radius = 2.3

// A tan coat would be lost in bracken or by moonlight, so it has a dark `outline`, in pixels, and
// glows more by night.
data Coat { color: Rgb, outline: F32 = 0, night_glow: F32 = 0 }

table coat_of(name: Name) -> Coat {
  :cap   => Coat { color: soot }
  :tweed => Coat { color: tan, outline: 1, night_glow: 0.35 }
}

// `leap` is how far he is off the ground, and `swing` and `wag` run from -1.0 to 1.0.
pub data Collie {
  at: Vec2,
  heading: Vec2,
  size: F32,
  leap: F32,
  swing: F32,
  wag: F32,
  is_lying: Bool,
  coat: Rgb,
  outline: F32,
  glow: F32,
}

// He's drawn larger than life, and more so from far off, so that he's easy to find.
pub fn Collie.of(name: Name, dog: Dog, stone: [Wall], progress: F64, light: Light) -> Collie {
  coat = coat_of(name)
  leap = smoothstep(4, 0.5, F32(walls.clearance(stone, dog.at, 4.0)))
  Collie {
    at: dog.drawn_at(progress).to_f32(),
    heading: dog.heading.to_f32(),
    size: (1.35 + light.pixel * 3) * (1 + leap * 0.2),
    leap: leap * 1.6,
    swing: sin(light.sky.time * 24) * saturate(F32(dog.velocity.length()) * 0.15),
    wag: sin(light.sky.time * 7),
    is_lying: dog.stance == :lying,
    coat: coat.color,
    outline: coat.outline,
    glow: 0.2 + light.sky.night * coat.night_glow,
  }
}

pub fn Collie.casters(self) -> List<Caster> {
  top = @leap + (if @is_lying { 0.4 } else { 1.0 })
  List.filled_by(5, k => Caster {
    at: @at + @heading * (@size * (F32(k) * 0.45 - 0.7)),
    radius: @size * 0.42,
    top,
    bottom: @leap,
  })
}

pub fn Collie.draw(self, edit pass: RenderPass, light: Light) {
  pass.draw_quads(
    gpu.Buffer.of([self]),
    :premultiplied,
    dog => Quad.square(dog.at, dog.size * 2.4),
    (pixel, dog) => dog.color_at(pixel.position_2d(), light),
  )
}

// The ring isn't lit by the sky, so it's as plain by night as by day.
pub fn Collie.draw_ring(self, edit pass: RenderPass, light: Light) {
  pass.draw_quads(
    gpu.Buffer.of([self]),
    :premultiplied,
    dog => Quad.square(dog.at, dog.size * (ring_radius + 1)),
    (pixel, dog) => {
      from_ring = ((pixel.position_2d() - dog.at).length() - dog.size * ring_radius).abs()
      var paint = Paint { pixel: light.pixel }
      paint.add(from_ring - dog.size * 0.06 - light.pixel * 1.2, soot)
      paint.add(from_ring - dog.size * 0.06 - light.pixel * 0.4, halo)
      paint.color
    },
  )
}

fn Collie.color_at(self, place: Vec2, light: Light) -> Rgba {
  spot = shapes.facing(place - @at, @heading) / @size
  fur = (noise(spot * vec2(3.5, 13)) - 0.5) * 0.1
  var paint = Paint { pixel: light.pixel / @size }
  if @outline > 0 { paint.add(silhouette(spot) - @outline * paint.pixel, soot) }
  @paint_legs(edit paint, spot)
  @paint_body(edit paint, spot, fur)
  @paint_head(edit paint, spot - vec2(1.05, 0))
  paint.lit_by(light.on(place, Vec2.zero()) * 0.7 + gray(@glow))
}

fn silhouette(spot: Vec2) -> F32 {
  min(
    stroke(spot, vec2(-0.65, 0), vec2(0.55, 0), 0.46),
    stroke(spot, vec2(0.9, 0), vec2(1.15, 0), 0.32),
  )
}

fn Collie.paint_legs(self, edit paint: Paint, spot: Vec2) {
  folded = vec2(spot.x, spot.y.abs())
  forepaw = if @is_lying { vec2(1.5, 0.42) } else { vec2(0.8 + @swing * 0.6, 0.4) }
  paint.add(stroke(folded, vec2(0.5, 0.3), forepaw, 0.11), ruff)
  paint.add(stroke(folded, vec2(-0.6, 0.3), vec2(-0.8 - @swing * 0.6, 0.42), 0.11), ruff)
}

fn Collie.paint_body(self, edit paint: Paint, spot: Vec2, fur: F32) {
  (bend, tip) = (vec2(-1.55, @wag * 0.14), vec2(-1.9, @wag * 0.4))
  glossy = @coat * (1 + fur * 4) + soot * (0.6 + fur * 20)
  paint.add(stroke(spot, bend, tip, 0.16) + fur, ruff)
  paint.add(stroke(spot, vec2(-0.9, 0), bend, 0.18) + fur, glossy)
  paint.add(stroke(spot, vec2(-0.65, 0), vec2(0.3, 0), 0.44) + fur, glossy)
  paint.add(oval(spot - vec2(0.62, 0), vec2(0.34, 0.46)) + fur * 1.5, ruff)
}

fn Collie.paint_head(self, edit paint: Paint, spot: Vec2) {
  paint.add(stroke(vec2(spot.x, spot.y.abs()), vec2(0, 0.22), vec2(-0.16, 0.38), 0.11), @coat)
  paint.add(stroke(spot, vec2(0.3, 0), vec2(0.56, 0), 0.13), ruff)
  paint.add(oval(spot - vec2(0.06, 0), vec2(0.36, 0.3)), @coat)
  paint.add(stroke(spot, vec2(0.05, 0), vec2(0.45, 0), 0.05), ruff)
  paint.add(oval(spot - vec2(0.68, 0), vec2(0.06, 0.07)), soot)
}
