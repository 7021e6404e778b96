// The shadows of things that stand on the ground. They're all drawn on one layer, which the ground
// then reads, so that two shadows are no darker than one.
import gpu
import graphics { RenderPass }
import shading { Quad, Vec2, gray, smoothstep }
import ./light { Light }
import ./shapes

// Anything throws the shadow of an upright post, which may begin some way above the ground.
pub data Caster { at: Vec2, radius: F32, top: F32, bottom: F32 = 0 }

pub fn draw(edit pass: RenderPass, casters: gpu.Buffer<Caster>, light: Light) {
  (sky, blur) = (light.sky, 0.2 + light.pixel * 0.5)
  pass.draw_quads(
    casters,
    :max,
    post => Quad.stroke(
      post.at + sky.shadow_of(post.bottom),
      post.at + sky.shadow_of(post.top),
      post.radius + blur,
    ),
    (pixel, post) => {
      offset = pixel.position_2d() - post.at
      outside =
        shapes.stroke(offset, sky.shadow_of(post.bottom), sky.shadow_of(post.top), post.radius)
      gray(smoothstep(blur, -blur, outside)).opaque()
    },
  )
}
