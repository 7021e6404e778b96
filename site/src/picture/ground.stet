// The ground: its plants, the tracks through them, and the beck.
import graphics { RenderPass, Texture }
import shading { Vec2, exp, noise, smoothstep, srgb, vec2 }
import ../rules/land
import ./hoofprints { Hoofprints }
import ./light { Light }
import ./plants { Surface }
import ./terrain { Terrain }

const peat = srgb(0x4d3a2c)
const shingle = srgb(0x8c8468)
const shallows = srgb(0x55807a)
const deep_water = srgb(0x2c5878)

pub fn draw(
  edit pass: RenderPass,
  maps: Terrain,
  prints: Hoofprints,
  shadows: Texture,
  light: Light,
) {
  pass.fill(pixel => {
    place = pixel.position_2d()
    relief = maps.relief.sample(terrain.uv_of(place))
    var surface = plants.at(pixel, maps, light)
    tread(edit surface, place, prints, light)
    flood(edit surface, place, relief.a, light)
    shade = shadows.sample(pixel.uv).r
    surface.color * light.on(place, relief.rg() + surface.rise, shade * 0.9) * (1 - shade * 0.25)
  })
}

// The first hooves bruise the plants and press them flat, and later ones cut through to the peat.
fn tread(edit surface: Surface, place: Vec2, prints: Hoofprints, light: Light) {
  wear = prints.wear_at(place)
  surface.cover(surface.bruised, (1 - exp(max(wear - 1, 0) * -0.03)) * 0.85)
  surface.cover(peat, smoothstep(70, 255, wear) * 0.8)
  surface.color *= 1 - prints.print_at(place, light) * 0.45
}

fn flood(edit surface: Surface, place: Vec2, from_beck: F32, light: Light) {
  if from_beck > 2 { return }
  pebbles = noise(place * 2.3)
  from_water = from_beck + (noise(place * 0.5) - 0.5) * 1.1
  surface.cover(shingle * (0.6 + pebbles * 0.6), smoothstep(1, 0.5, from_water + pebbles * 0.4))

  downstream = vec2((place.x - land.beck_x(place.y)) * 1.5, place.y * 0.9 - light.sky.time * 2)
  ripple = noise(downstream) * noise(downstream * 2.3 + vec2(light.sky.time * 0.3, 9))
  water = shallows.mix(deep_water, smoothstep(0, -1.8, from_water)) * (0.85 + ripple * 0.6)
  surface.cover(water + smoothstep(0.45, 0.85, ripple) * 0.3, light.coverage(from_water))
}
