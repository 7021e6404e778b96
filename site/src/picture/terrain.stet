// Maps of the land, which the GPU works out once and then reads on every frame.
import graphics { Sampler, Texture }
import shading { Rgba, Vec2, exp, floor, modulo, noise, random, rgba, smoothstep, vec2 }
import ../rules/farms { Farm }
import ../rules/land { rough_noise }
import ../rules/point { moor_height, moor_width }

// The land goes on for this many meters past each edge of the moor.
pub const margin = 64
const pixels_per_meter = 2

const summits: [Vec2; 5] = [summit(0), summit(1), summit(2), summit(3), summit(4)]
const pens: [Vec2; 5] = [pen(0), pen(1), pen(2), pen(3), pen(4)]

// The pattern of tufts repeats after this many each way.
pub const tufts_across = 24
const tuft_pixels = 16

// - `relief` has the rise to the east and to the south, the height, and the distance from the beck.
// - `cover` has how much heather, bracken and rock there is, and how dry the grass is.
// - `tufts` has a tuft's rise each way, its height, and a random number of its own.
pub data Terrain { relief: Texture, cover: Texture, tufts: Texture }

pub fn Terrain.new() -> Terrain {
  (columns, rows) =
    ((moor_width + 2 * margin) * pixels_per_meter, (moor_height + 2 * margin) * pixels_per_meter)
  relief = graphics.create_writable_texture(columns, rows)
  relief.fill((column, row) => relief_at(place_of(column, row)))
  cover = graphics.create_writable_texture(columns, rows)
  cover.fill((column, row) => cover_at(place_of(column, row), relief.load(column, row)))

  side = tufts_across * tuft_pixels
  tufts = graphics.create_writable_texture(side, side, sampler: Sampler { srgb: false })
  tufts.fill((column, row) => tuft_at(vec2(F32(column), F32(row)) / tuft_pixels))
  Terrain { relief, cover, tufts }
}

// Where a place is on the maps of relief and cover.
pub fn uv_of(place: Vec2) -> Vec2 {
  (place + margin) / (vec2(moor_width, moor_height) + 2 * margin)
}

fn place_of(column: Size, row: Size) -> Vec2 {
  (vec2(F32(column), F32(row)) + 0.5) / pixels_per_meter - margin
}

fn summit(farm: Size) -> Vec2 { Farm.all[farm].summit.meters().to_f32() }
fn pen(farm: Size) -> Vec2 { Farm.all[farm].pen.meters().to_f32() }

fn height_at(place: Vec2) -> F32 {
  warped = place + (vec2(noise(place * 0.021), noise(place * 0.021 + 40)) - 0.5) * 16
  var hills: F32 = 0
  for top in summits { hills += exp(-(warped - top).length_squared() / 2300) }
  hills * 26
    + rough_noise(place * 0.03 + 7) * (4 + hills * 6)
    + smoothstep(-1, 16, land.from_beck(place)) * 2.5
}

fn relief_at(place: Vec2) -> Rgba {
  height = height_at(place)
  rise = (vec2(height_at(place + vec2(0.5, 0)), height_at(place + vec2(0, 0.5))) - height) * 2
  rgba(rise.x, rise.y, height, land.from_beck(place))
}

fn cover_at(place: Vec2, relief: Rgba) -> Rgba {
  (height, from_beck) = (relief.b, relief.a)
  bracken = smoothstep(0.46, 0.76, rough_noise(place * 0.035 + 19)) * smoothstep(22, 12, height)
    * smoothstep(2, 9, from_beck)
  rock = smoothstep(0.72, 0.98, rough_noise(place * 0.09 + 3) + height * 0.006)
  dryness = smoothstep(0.25, 0.75, rough_noise(place * 0.04 + 31) + height * 0.004)
    * smoothstep(0, 22, from_beck)
  rgba(land.heather(place), bracken, rock, dryness) * wildness(place)
}

// Years of gathers have left only short green turf in the pens.
fn wildness(place: Vec2) -> F32 {
  var nearest: F32 = moor_width
  for middle in pens { nearest = min(nearest, (place - middle).length()) }
  smoothstep(19, 27, nearest)
}

// Each square of the pattern has one round tuft somewhere in it, and the highest at a place shows.
fn tuft_at(place: Vec2) -> Rgba {
  var highest = rgba(0, 0, 0, 0.5)
  for k in 0..9 {
    square = place.map(floor) + vec2(F32(k % 3), F32(k / 3)) - 1
    number = modulo(square.x, tufts_across) + modulo(square.y, tufts_across) * tufts_across
    seed = number.to_int_clamped(0, 9999) * 4
    middle = square + vec2(random(seed), random(seed + 1))
    to_middle = (middle - place) / (0.65 + random(seed + 2) * 0.35)
    height = 1 - to_middle.length_squared()
    if height > highest.b {
      highest = rgba(to_middle.x, to_middle.y, height, random(seed + 3))
    }
  }

  highest
}
