// Distances to the edges of simple shapes, by which shaders cut things out of quads. A distance is
// negative inside its shape.
import shading { Rgb, Rgba, Vec2, saturate, transparent, vec2 }

// An offset as something that faces `heading` would see it: x is ahead, and y is to its right.
pub fn facing(offset: Vec2, heading: Vec2) -> Vec2 {
  vec2(offset.dot(heading), heading.cross(offset))
}

// This is only close to the distance, which is enough to smooth an edge.
pub fn oval(offset: Vec2, radii: Vec2) -> F32 {
  ((offset / radii).length() - 1) * min(radii.x, radii.y)
}

// A line with round ends.
pub fn stroke(place: Vec2, from: Vec2, to: Vec2, radius: F32) -> F32 {
  along = saturate((place - from).dot(to - from) / max((to - from).length_squared(), 1e-6))
  (place - from.mix(to, along)).length() - radius
}

// One pixel of a figure that's made of several shapes, each over the last. `pixel` is a pixel's
// width in the figure's own units, and `color` is premultiplied.
pub data Paint { pixel: F32, color: Rgba = transparent }

pub fn Paint.add(edit self, distance: F32, color: Rgb) {
  @color = @color.mix(color.opaque(), saturate(0.5 - distance / @pixel))
}

pub fn Paint.lit_by(self, light: Rgb) -> Rgba { @color * light.opaque() }
