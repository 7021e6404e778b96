// The sheep as they're seen from above: a fleece with a patch of dye, a black face and four legs.
import gpu
import graphics { RenderPass }
import shading {
  Quad, Rgb, Rgba, Vec2, direction, noise, saturate, sin, smoothstep, srgb, transparent, vec2,
}
import ../rules/looks { Look }
import ../rules/sheep { Sheep }
import ./dyes
import ./light { Light }
import ./shadows { Caster }
import ./shapes { oval, stroke }

const clean_wool = srgb(0xfffdf6)
const weathered_wool = srgb(0xe6dfcc)
const face = srgb(0x26211f)
const horn = srgb(0xb09a70)
const straight_ahead: Vec2 = vec2(1, 0)

// `size` is 1.0 for a middling ewe. `swing` is how far her legs are from standing, from -1.0 to
// 1.0, and `gaze` is the way that her head is turned from straight ahead. `lift` is how far
// she has raised it to watch a dog, from 0.0 to 1.0.
pub data Fleece {
  at: Vec2,
  heading: Vec2,
  gaze: Vec2,
  lift: F32,
  size: F32,
  swing: F32,
  quirk: F32,
  dye: Rgb,
}

pub fn Fleece.of(sheep: Sheep, look: Look?, progress: F64, time: F32) -> Fleece {
  (body, quirk) = (sheep.body, F32(sheep.birth.quirk))
  moving = saturate(F32(body.velocity.length()) - 0.2)
  swing: F32 = if moving == 0 { 0 } else { sin(F32(body.walked) * 3.2) * moving }
  lift = F32(look?.attention_at(progress) else 0.0)

  // A grazing sheep sweeps her head from side to side, and a running lamb bounces. With her head
  // right up the sweep comes to nothing, and it's slow to work out for a whole pen who are staring.
  gaze = if lift == 1 {
    straight_ahead
  } else {
    sweep = sin(time * (0.6 + quirk) + quirk * 90) * 0.6 * (1 - moving) + swing * 0.1
    direction(sweep * (1 - lift))
  }

  Fleece {
    at: body.was_at.meters().mix(body.at.meters(), progress).to_f32(),
    heading: (look?.facing_at(progress) else body.heading).to_f32(),
    gaze,
    lift,
    size: if sheep.is_lamb() { 0.64 + swing * 0.05 } else { 0.95 + quirk * 0.12 },
    swing,
    quirk,
    dye: dyes.of(sheep.birth.farm),
  }
}

pub fn Fleece.caster(self) -> Caster { Caster { at: @at, radius: @size * 0.9, top: @size * 0.95 } }

pub fn draw(edit pass: RenderPass, flock: gpu.Buffer<Fleece>, light: Light) {
  pass.draw_quads(
    flock,
    :premultiplied,
    sheep => Quad {
      center: sheep.at + sheep.heading * (sheep.size * 0.2),
      across: sheep.heading * (sheep.size * 1.7 + light.pixel),
      down: sheep.heading.perpendicular() * (sheep.size + light.pixel),
    },
    (pixel, sheep) => sheep.color_at(pixel.position_2d(), light),
  )
}

fn Fleece.color_at(self, place: Vec2, light: Light) -> Rgba {
  spot = shapes.facing(place - @at, @heading) / @size
  var paint = shapes.Paint { pixel: light.pixel / @size }
  @paint_legs(edit paint, spot)
  @paint_wool(edit paint, spot)

  // A lifted head is nearer to us, and has her chest under it, which shows it up on dark ground.
  head = shapes.facing(spot - vec2(0.85 - @lift * 0.35, 0), @gaze) / (1 + @lift * 0.4)
  if @lift > 0 {
    paint.add(oval(spot - vec2(0.95, 0), vec2(0.85, 0.66) * @lift), clean_wool)
  }

  paint_head(edit paint, head)

  // Wool scatters light, so a sheep is never as dark as the ground beside her.
  paint.lit_by(
    light.on(place, (@at - place) * (0.4 / @size)) * 0.5
      + light.sky.haze() * 0.55
      + 0.06
      + light.sky.night * 0.2
  )
}

// Each leg swings with the one that's diagonally across from it.
fn Fleece.paint_legs(self, edit paint: shapes.Paint, spot: Vec2) {
  folded = spot.abs()
  reach = if spot.y > 0 { @swing } else { -@swing }
  paint.add(stroke(folded, vec2(0.55, 0.45), vec2(0.65 + reach * 0.5, 0.55), 0.11), face)
}

fn Fleece.paint_wool(self, edit paint: shapes.Paint, spot: Vec2) {
  curls = (noise(spot * 4.2 + @quirk * 99) - 0.5) * smoothstep(0.4, 0.1, paint.pixel)
  wool = clean_wool.mix(weathered_wool, @quirk * @size) * (1 + curls * 0.22)
  paint.add(stroke(spot, vec2(-1, 0), vec2(-1.3, @swing * 0.15), 0.15), wool * 0.85)
  paint.add(stroke(spot, vec2(-0.38, 0), vec2(0.3, 0), 0.8) - curls * 0.16, wool)

  // From far off, the patch is enlarged so that its color can still be told.
  patch = vec2(0.56, 0.42) * (1 + smoothstep(0.08, 0.3, paint.pixel) * 0.35)
  paint.add(oval(spot + vec2(0.25, 0), patch) + curls * 0.3, @dye.mix(wool, max(curls, 0) * 0.4))
}

fn paint_head(edit paint: shapes.Paint, spot: Vec2) {
  folded = vec2(spot.x, spot.y.abs())
  paint.add(stroke(folded, vec2(0.25, 0.2), vec2(0.22, 0.5), 0.09), face)
  paint.add(oval(spot - vec2(0.42, 0), vec2(0.48, 0.29)), face)
  paint.add(stroke(folded, vec2(0.2, 0.14), vec2(-0.02, 0.4), 0.07), horn)
  paint.add(oval(spot - vec2(0.79, 0), vec2(0.11, 0.15)), weathered_wool * 0.7)
}
