// How the sky's light falls on the moor in one frame. Everything is lit by this, so that it all
// looks like one place.
import graphics { Frame, Texture }
import shading { Camera2d, Rgb, Vec2, Vec3, rgb, saturate, smoothstep, transparent, vec2 }
import ../rules/land { rough_noise }
import ../rules/point { moor_height, moor_width }
import ./sky { Sky }
import ./terrain { Terrain }

// `view` is the part of the moor that's shown, and `pixel` is the width of a pixel in meters.
// `weather` covers the view. Its red is the sunshine that gets past the clouds and the hills, and
// its green is the thickness of the mist.
pub data Light { sky: Sky, view: Camera2d, pixel: F32, weather: Texture }

pub fn Light.new(edit frame: Frame, sky: Sky, view: Camera2d, ground: Terrain) -> Light {
  weather = frame.render_to_texture(
    frame.width.ceil_div(6),
    frame.height.ceil_div(6),
    transparent,
    (edit pass) => {
      pass.camera = view
      pass.fill(pixel => {
        place = pixel.position_2d()
        rgb(
          past_clouds(place, sky) * past_hills(place, sky, ground),
          mist_at(place, sky, ground),
          0,
        )
      })
    },
  )

  Light { sky, view, pixel: view.size.y / F32(frame.height), weather }
}

// The light on a surface that rises by `rise` for each meter to the east and to the south. `shade`
// is how much of the sun is hidden by things nearby.
pub fn Light.on(self, place: Vec2, rise: Vec2, shade: F32 = 0) -> Rgb {
  facing = Vec3.of(-rise, 1).normalize_or_zero().dot(@sky.to_sun)
  sunshine = @weather.sample(@uv_of(place)).r * (1 - shade)

  // The eye makes up for some of a low sun's weakness.
  @sky.skylight + @sky.sunlight * (saturate(facing / (@sky.to_sun.z * 0.6 + 0.42)) * sunshine)
}

pub fn Light.mist(self, place: Vec2) -> F32 { @weather.sample(@uv_of(place)).g }

// How much of a pixel a shape covers, given how many meters the pixel is outside its edge.
pub fn Light.coverage(self, outside: F32) -> F32 { saturate(0.5 - outside / @pixel) }

fn Light.uv_of(self, place: Vec2) -> Vec2 { (place - @view.top_left) / @view.size }

fn height_at(place: Vec2, ground: Terrain) -> F32 { ground.relief.sample(terrain.uv_of(place)).b }

fn past_clouds(place: Vec2, sky: Sky) -> F32 {
  1 - smoothstep(0.52, 0.68, rough_noise((place - vec2(2.6, 0.9) * sky.time) * 0.008)) * 0.6
}

fn past_hills(place: Vec2, sky: Sky, ground: Terrain) -> F32 {
  foot = height_at(place, ground)
  var sunshine: F32 = 1
  for k in 1..=8 {
    climb = F32(k) * 2.5
    room = foot + climb - height_at(place - sky.shadow_of(climb), ground)
    sunshine = min(sunshine, smoothstep(-0.25, 0.25, room / climb))
  }

  sunshine
}

// Mist lies in the hollows at dawn, and all day it hides whatever is far beyond the boundary.
fn mist_at(place: Vec2, sky: Sky, ground: Terrain) -> F32 {
  wisps = rough_noise((place - vec2(1.2, 0.2) * sky.time) * vec2(0.012, 0.035))
  low_lying = smoothstep(13, 3, height_at(place, ground)) * smoothstep(0.42, 0.85, wisps)
  half = vec2(moor_width, moor_height) / 2
  beyond = ((place - half).abs() - half).max(Vec2.zero()).length()
  saturate(
    low_lying * sky.mist * 0.4 + smoothstep(0, terrain.margin, beyond * (1 + wisps * 0.6)).powi(2)
  )
}
