// What covers the ground: grass, heather, bracken and bare rock.
import graphics { Fragment }
import shading { Rgb, Rgba, Vec2, noise, smoothstep, srgb, vec2 }
import ./light { Light }
import ./terrain { Terrain, tufts_across }

const lush_grass = srgb(0x61804a)
const dry_grass = srgb(0x968d58)
const old_heather = srgb(0x5a4a54)
const flowering_heather = srgb(0x86607f)
const heather_stems = srgb(0xb5a088)
const dead_bracken = srgb(0x845434)
const turning_bracken = srgb(0xa27642)
const rock = srgb(0x8a8984)

// `bruised` is its color once it's been trodden on. `rise` is the slope of the plants themselves,
// which adds to the slope of the hill.
pub data Surface { color: Rgb, bruised: Rgb, rise: Vec2 }

pub fn at(pixel: Fragment, maps: Terrain, light: Light) -> Surface {
  place = pixel.position_2d()
  cover = maps.cover.sample(terrain.uv_of(place))

  // The one pattern is used at three sizes and angles, so that its repeats don't show.
  large = pixel.sample(maps.tufts, place.rotate(vec2(0.48, 0.2)) / tufts_across)
  small = pixel.sample(maps.tufts, place.rotate(vec2(0.7, -1.1)) / tufts_across)
  tiny = pixel.sample(maps.tufts, place.rotate(vec2(-3.1, 2.6)) / tufts_across)
  (bush, frond) = (large.mix(small, 0.3).mix(tiny, 0.15), small.mix(large, 0.3).mix(tiny, 0.25))
  boulder = Surface { color: rock * (0.6 + frond.a * 0.4), bruised: rock * 0.7, rise: large.rg() }
  grass(place, cover.a, frond, light)
    .mix(heather(cover.a, bush, tiny), in_tufts(cover.r, bush))
    .mix(bracken(frond, tiny), in_tufts(cover.g, frond))
    .mix(boulder, smoothstep(0, 0.1, cover.b * 0.6 - large.a) * smoothstep(0.55, 0.65, bush.b))
}

// Lays something flat over a share of the surface.
pub fn Surface.cover(edit self, color: Rgb, share: F32) {
  @color = @color.mix(color, share)
  @rise *= 1 - share
}

fn Surface.mix(self, other: Surface, share: F32) -> Surface {
  Surface {
    color: @color.mix(other.color, share),
    bruised: @bruised.mix(other.bruised, share),
    rise: @rise.mix(other.rise, share),
  }
}

// Where a plant thins out, it does so a tuft at a time.
fn in_tufts(thickness: F32, tuft: Rgba) -> F32 {
  smoothstep(-0.07, 0.07, thickness * 1.05 - tuft.a * 0.6 - (1 - tuft.b) * 0.6 - 0.06)
}

fn grass(place: Vec2, dryness: F32, tussock: Rgba, light: Light) -> Surface {
  // The wind combs the blades one way. From far off they'd only flicker, so they fade out.
  combed = (place + tussock.rg() * 0.2).rotate(vec2(0.9, -0.4)) * vec2(1.6, 8)
  blades = (noise(combed) - 0.5) * smoothstep(0.2, 0.05, light.pixel)
  color = lush_grass.mix(dry_grass, dryness * 0.8 + tussock.a * 0.3)
    * (0.85 + tussock.b * 0.2 + blades * 0.35)
  Surface { color, bruised: color.mix(dead_bracken, 0.3) * 0.5, rise: tussock.rg() * 0.15 }
}

fn heather(dryness: F32, bush: Rgba, sprig: Rgba) -> Surface {
  bloom = bush.a * (0.5 + dryness * 0.7) + (sprig.a - 0.5) * sprig.b
  color = old_heather.mix(flowering_heather, bloom) * (0.6 + bush.b * 0.6)
  Surface { color, bruised: heather_stems * (0.6 + sprig.a * 0.6), rise: bush.rg() * 0.4 }
}

fn bracken(frond: Rgba, leaf: Rgba) -> Surface {
  color = dead_bracken.mix(turning_bracken, frond.a + leaf.a * 0.6 - 0.3) * (0.55 + frond.b * 0.6)
  Surface { color, bruised: color * 0.5, rise: frond.rg() * 0.4 }
}
