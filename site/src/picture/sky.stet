// The light at each hour of an autumn day.
import math { pi }
import shading { Rgb, Vec2, Vec3, cos, modulo, rgb, sin, smoothstep, vec2 }

// `to_sun` has a length of 1, and its z points up. At night it and `sunlight` describe the moon.
// `mist` and `night` run from 0.0 to 1.0. `time` is in seconds, for whatever ripples or drifts.
pub data Sky { to_sun: Vec3, sunlight: Rgb, skylight: Rgb, mist: F32, night: F32, time: F32 }

// `minutes` are counted from midnight, and one passes in each second.
pub fn Sky.at(minutes: F32) -> Sky {
  hour = modulo(minutes / 60, 24)
  from_noon = (hour - 13).abs()
  (high, night) = (smoothstep(6.6, 2, from_noon), smoothstep(5.9, 7.2, from_noon))

  // The sun crosses the top of the picture, since hills that are lit from below look like hollows.
  bearing = (hour - 7) / 12 * F32(pi)
  low_sunlight = rgb(1.25, 1.0, 0.68).mix(rgb(1.45, 0.72, 0.3), smoothstep(12, 19, hour))
  Sky {
    to_sun: Vec3.of(vec2(cos(bearing), -0.45 - sin(bearing) * 0.4), 0.42 + high * 0.6 + night * 0.4)
      .normalize_or_zero(),
    sunlight: low_sunlight.mix(rgb(1.0, 0.93, 0.76), high).mix(rgb(0.14, 0.22, 0.4), night),
    skylight: rgb(0.33, 0.4, 0.56).mix(rgb(0.32, 0.38, 0.5), high).mix(rgb(0.06, 0.09, 0.2), night),
    mist: smoothstep(9.5, 6, hour) * smoothstep(1, 5, hour),
    night,
    time: minutes,
  }
}

// Where the top of a thing of this height throws its shadow, measured from its foot.
pub fn Sky.shadow_of(self, height: F32) -> Vec2 { @to_sun.xy() * (-height / @to_sun.z) }

pub fn Sky.haze(self) -> Rgb { @sunlight * 0.3 + @skylight * 0.85 }

expect Sky.at(8 * 60).shadow_of(1).x < -1 and Sky.at(18 * 60).shadow_of(1).x > 1
expect Sky.at(13 * 60).shadow_of(1).length() < 1
expect Sky.at(13 * 60).night == 0 and Sky.at(25 * 60).night == 1
