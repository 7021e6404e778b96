// The ground: grass, heather, bracken, rock and the beck.
import graphics { Fragment, RenderPass, Texture }
import shading { Rgb, Rgba, Vec2, noise, smoothstep, srgb, vec2 }
import ../rules/land
import ./light { Light }
import ./terrain { Terrain, tufts_across }

const lush_grass = srgb(0x617f4a)
const dry_grass = srgb(0x918a58)
const old_heather = srgb(0x5d4e55)
const flowering_heather = srgb(0x836280)
const dead_bracken = srgb(0x845636)
const turning_bracken = srgb(0x9f7642)
const rock = srgb(0x7f7f7c)
const shingle = srgb(0x8c8468)
const shallows = srgb(0x55786f)
const deep_water = srgb(0x28506c)

// `rise` is the slope of the plants themselves, which adds to the slope of the hill.
data Surface { color: Rgb, rise: Vec2 }

pub fn draw(edit pass: RenderPass, maps: Terrain, shadows: Texture, light: Light) {
  pass.fill(pixel => {
    place = pixel.position_2d()
    relief = maps.relief.sample(terrain.uv_of(place))
    surface = plants_at(pixel, maps, light).under_beck(place, relief.a, light)
    shade = shadows.sample(pixel.uv).r
    surface.color * light.on(place, relief.rg() + surface.rise, shade * 0.9) * (1 - shade * 0.25)
  })
}

fn plants_at(pixel: Fragment, maps: Terrain, light: Light) -> Surface {
  place = pixel.position_2d()
  cover = maps.cover.sample(terrain.uv_of(place))

  // The one pattern is used at two sizes and angles, so that its repeats don't show.
  large = pixel.sample(maps.tufts, place.rotate(vec2(0.42, 0.17)) / tufts_across)
  small = pixel.sample(maps.tufts, place.rotate(vec2(0.8, -1.25)) / tufts_across)
  ragged = large.mix(small, 0.35)

  bracken = Surface {
    color: dead_bracken.mix(turning_bracken, ragged.a) * (0.7 + small.b * 0.4),
    rise: small.rg() * 0.3,
  }

  heather = Surface {
    color: old_heather.mix(flowering_heather, ragged.a * (0.5 + cover.a * 0.8))
      * (0.65 + ragged.b * 0.55),
    rise: ragged.rg() * 0.4,
  }

  boulder = Surface { color: rock * (0.7 + small.a * 0.3), rise: large.rg() * 1.1 }
  grass_at(place, cover.a, small, light)
    .mix(heather, in_tufts(cover.r, ragged))
    .mix(bracken, in_tufts(cover.g, small.mix(large, 0.35)))
    .mix(boulder, smoothstep(0, 0.1, cover.b * 0.7 - large.a) * smoothstep(0.5, 0.65, ragged.b))
}

// Where a plant thins out, it does so a tuft at a time.
fn in_tufts(thickness: F32, tuft: Rgba) -> F32 {
  smoothstep(-0.07, 0.07, thickness * 1.05 - tuft.a * 0.6 - (1 - tuft.b) * 0.6 - 0.06)
}

fn grass_at(place: Vec2, dryness: F32, tussock: Rgba, light: Light) -> Surface {
  // The wind combs the blades one way. From far off they'd only flicker, so they fade out.
  combed = (place + tussock.rg() * 0.12).rotate(vec2(0.9, -0.4)) * vec2(1.6, 8)
  blades = (noise(combed) - 0.5) * smoothstep(0.2, 0.05, light.pixel)
  color = lush_grass.mix(dry_grass, dryness * 0.8 + tussock.a * 0.25)
  Surface { color: color * (0.88 + tussock.b * 0.12 + blades * 0.35), rise: tussock.rg() * 0.1 }
}

fn Surface.under_beck(self, place: Vec2, from_beck: F32, light: Light) -> Surface {
  if from_beck > 2 { return self }
  pebbles = noise(place * 2.3)
  from_water = from_beck + (noise(place * 0.5) - 0.5) * 1.1
  downstream = vec2((place.x - land.beck_x(place.y)) * 1.3, place.y * 0.55 - light.sky.time * 1.4)
  ripple = noise(downstream) * noise(downstream * 1.9 + vec2(light.sky.time * 0.3, 9))
  water =
    shallows.mix(deep_water, smoothstep(0, -1.8, from_water)) + smoothstep(0.4, 0.8, ripple) * 0.3
  @mix(
    Surface { color: shingle * (0.6 + pebbles * 0.6), rise: Vec2.zero() },
    smoothstep(1, 0.5, from_water + pebbles * 0.4),
  ).mix(Surface { color: water, rise: Vec2.zero() }, light.coverage(from_water))
}

fn Surface.mix(self, other: Surface, share: F32) -> Surface {
  Surface { color: @color.mix(other.color, share), rise: @rise.mix(other.rise, share) }
}
