// Each farm's marks on the ground, in its colors: contours on its slopes, and a ring round its pen
// that fills as its sheep come in.
import gpu
import graphics { RenderPass }
import math { pi }
import shading { Quad, Rgb, Rgba, Vec2, direction, fract, mix, smoothstep, step }
import ../rules/farms { Farm }
import ../rules/pens { gate_spread, wall_radius }
import ../rules/steering { slope_radius }
import ../rules/tally { Count }
import ./dyes
import ./light { Light }
import ./shapes
import ./terrain { Terrain }

const contour_meters = 2.5
const ring_radius = wall_radius + 2.2

// `gathered` is the share of its sheep that are in its pen.
pub data Holding { summit: Vec2, pen: Vec2, gate: Vec2, ring: Rgb, contour: Rgba, gathered: F32 }

pub fn Holding.of(farm: Farm, count: Count) -> Holding {
  Holding {
    summit: farm.summit.meters().to_f32(),
    pen: farm.pen.meters().to_f32(),
    gate: direction(F32(farm.gate_angle)),
    ring: dyes.ring_of(farm),
    contour: dyes.contour_of(farm),
    gathered: F32(count.penned) / F32(count.total()),
  }
}

pub fn draw(edit pass: RenderPass, counts: [Count], maps: Terrain, light: Light) {
  farms = gpu.Buffer.of(Farm.all.map(farm => Holding.of(farm, counts[Int(farm)])))
  pass.draw_quads(
    farms,
    :alpha,
    farm => Quad.square(farm.summit, slope_radius + 10),
    (pixel, farm) => farm.slope_at(pixel.position_2d(), maps, light),
  )
  pass.draw_quads(
    farms,
    :alpha,
    farm => Quad.square(farm.pen, F32(ring_radius) + 2),
    (pixel, farm) => farm.ring_at(pixel.position_2d(), light),
  )
}

fn Holding.slope_at(self, place: Vec2, maps: Terrain, light: Light) -> Rgba {
  relief = maps.relief.sample(terrain.uv_of(place))
  climb = (fract(relief.b / contour_meters) - 0.5).abs() * contour_meters
  contour = light.coverage(climb / max(relief.rg().length(), 0.05) - light.pixel * 0.6)
  fade = smoothstep(slope_radius + 10, slope_radius - 16, (place - @summit).length())
  lit(@contour.rgb(), light).with_alpha((0.025 + contour * @contour.a) * fade)
}

// The ring fills from the back of the pen toward both gateposts.
fn Holding.ring_at(self, place: Vec2, light: Light) -> Rgba {
  spot = shapes.facing(place - @pen, -@gate)
  along = spot.y.abs().atan2(spot.x) / F32(pi - gate_spread)
  half_width = if along < @gathered { 0.8 } else { light.pixel * 0.6 }
  band = light.coverage((spot.length() - F32(ring_radius)).abs() - half_width)
  lit(@ring, light).with_alpha(band * step(along, 1) * 0.92)
}

fn lit(color: Rgb, light: Light) -> Rgb { color * mix(0.9, 0.4, light.sky.night) }
