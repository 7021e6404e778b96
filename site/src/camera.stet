// Which part of the moor the canvas shows.
import shading { Camera2d }
import vectors { vec2 }
import ./rules/point { Vector, moor_height, moor_width }

const moor_size: Vector = vec2(F64(moor_width), F64(moor_height))

// `frame` is the canvas's size, in the page's pixels.
pub type Camera { frame: Vector = moor_size }

pub fn Camera.new() -> Camera { Camera {} }

pub fn Camera.resize(edit self, frame: Vector) { @frame = frame.max(vec2(1.0, 1.0)) }

// The place that's drawn at a pixel, in meters.
pub fn Camera.place_at(self, pixel: Vector) -> Vector {
  moor_size / 2.0 + (pixel - @frame / 2.0) / min(@frame.x / moor_size.x, @frame.y / moor_size.y)
}

pub fn Camera.view(self) -> Camera2d {
  top_left = @place_at(vec2(0.0, 0.0))
  Camera2d { top_left: top_left.to_f32(), size: (@place_at(@frame) - top_left).to_f32() }
}
