// Which part of the moor the canvas shows.
import shading { Camera2d }
import vectors { vec2 }
import ./rules/point { Point, Vector, moor_height, moor_width }

const moor_size: Vector = vec2(F64(moor_width), F64(moor_height))

// `frame` is the canvas's size, in the page's pixels.
pub type Camera { frame: Vector = moor_size }

pub fn Camera.new() -> Camera { Camera {} }

pub fn Camera.resize(edit self, frame: Vector) { @frame = frame.max(vec2(1.0, 1.0)) }

pub fn Camera.view(self) -> Camera2d {
  size = @frame / min(@frame.x / moor_size.x, @frame.y / moor_size.y)
  Camera2d { top_left: ((moor_size - size) / 2.0).to_f32(), size: size.to_f32() }
}
