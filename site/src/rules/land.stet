// The lie of the land. The sheep and the shaders both ask these functions, so that what's drawn is
// what's walked on. Places are in meters.
import shading { Vec2, noise, sin, smoothstep, vec2 }

// The beck runs down the middle of the moor, from north to south. It's shallow enough to wade.
pub fn beck_x(y: F32) -> F32 {
  292 - y * 0.66 + sin(y * 0.047) * 13 + sin(y * 0.13 + 1) * 4.5
}

// How far a place is from the water's edge. It's negative in the water.
pub fn from_beck(place: Vec2) -> F32 {
  slant = vec2(1, beck_x(place.y + 0.5) - beck_x(place.y - 0.5)).length()
  half_width = 1.7 + sin(place.y * 0.09) * 0.6 + place.y * 0.004
  (place.x - beck_x(place.y)).abs() / slant - half_width
}

// How thickly the heather grows, from 0.0 on open grass to 1.0. The beck's banks have none.
pub fn heather(place: Vec2) -> F32 {
  smoothstep(0.28, 0.64, rough_noise(place * 0.022)) * smoothstep(3, 26, from_beck(place))
}

// Noise at three scales, from 0.0 to 1.0. Each is turned, to hide the grid that it's built on.
pub fn rough_noise(place: Vec2) -> F32 {
  noise(place.rotate(vec2(0.8, 0.6))) * 0.55
    + noise(place.rotate(vec2(1.1, -2.1))) * 0.3
    + noise(place.rotate(vec2(-4.6, 2.3))) * 0.15
}
