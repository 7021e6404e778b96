// The day's tracks, as the ground's shader reads them.
import graphics { Sampler, Texture }
import math { tau }
import shading { Vec2, direction, floor, fract, random, saturate, smoothstep, vec2 }
import ../rules/point { moor_height, moor_width }
import ../rules/tracks { Tracks, cells_per_meter }
import ./light { Light }
import ./shapes

pub type Hoofprints { marks: Texture }

pub fn Hoofprints.of(record: Tracks) -> Hoofprints {
  sampler = Sampler { repeats: false, srgb: false, mipmaps: false }
  Hoofprints { marks: graphics.create_texture(record.marks, tracks.grid.columns, sampler: sampler) }
}

// From 0.0 where no sheep has been to 255.0 where the ground is bare.
pub fn Hoofprints.wear_at(self, place: Vec2) -> F32 {
  @marks.sample(place / vec2(moor_width, moor_height)).r * 255
}

// How much of a pixel is in a cloven print. Each trodden cell has one, which points the way that
// the last sheep went. They're too small to draw from far off.
pub fn Hoofprints.print_at(self, place: Vec2, light: Light) -> F32 {
  scaled = place * cells_per_meter
  (column, row) = (scaled.x.to_int_clamped(0, 999), scaled.y.to_int_clamped(0, 999))
  mark = @marks.load(column, row)
  seed = (row * 1000 + column) * 3
  middle = vec2(random(seed), random(seed + 1)) * 0.4 + 0.3
  spot = shapes.facing(scaled.map(fract) - middle, direction(mark.g * F32(tau)))
  outside = shapes.oval(vec2(spot.x, spot.y.abs() - 0.12 + spot.x * 0.15), vec2(0.24, 0.085))

  // Most light prints are faint, or a well-trodden slope would show the grid of cells.
  depth = saturate(mark.r * 255) * saturate(random(seed + 2).powi(5) + mark.r * 4)
  light.coverage(outside / cells_per_meter) * depth * smoothstep(0.2, 0.1, light.pixel)
}
