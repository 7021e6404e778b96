// Which part of the moor the canvas shows. Places are in meters, and pixels are the page's.
import shading { Camera2d }
import vectors { vec2 }
import extra/gestures { Motion }
import extra/zoomable/zoom { Extent, Zoom }
import ./rules/dog { Dog }
import ./rules/point { Vector, moor_height, moor_width }

const moor_size: Vector = vec2(F64(moor_width), F64(moor_height))
const most_pixels_per_meter = 20.0

// This many pixels between the dog's middle and an edge leave room for all of him at any zoom.
const dog_margin = 80.0

// After a swap, the view takes this long to reach the new dog, however far off he is.
const turn_seconds = 0.6

// `frame` is the canvas's size, and `dog_at` is where the worked dog was last drawn. `turn_left` is
// how many seconds the view still has to reach him.
pub type Camera { pub readonly frame: Vector, zoom: Zoom, dog_at: Vector, turn_left: F64 = 0.0 }

// The way from the middle of the frame to something outside it. `edge` is where that leaves the
// frame, as shares of its width and height, and `angle` is in radians clockwise from the east.
pub data Bearing { edge: Vector, angle: F64 }

// A wide frame starts with the whole moor. In a tall one, such as a phone's, that would be a thin
// strip, so the moor fills its height.
pub fn Camera.new(frame: Vector = moor_size) -> Camera {
  var camera = Camera { frame: moor_size, zoom: Zoom(), dog_at: moor_size / 2.0 }
  camera.resize(frame)
  if frame.y > frame.x { camera.zoom_by(frame.y / camera.down().picture) }
  camera
}

// If any of the dog may have been in the old frame, he's clear of the new one's edges.
pub fn Camera.resize(edit self, frame: Vector) {
  was_at = @pixel_of(@dog_at)
  old_frame = replace(edit @frame, frame.max(vec2(2.0, 2.0)))
  @zoom_by(1.0)
  if @frame == old_frame { return }

  beyond_edge = was_at - was_at.max(vec2(0.0, 0.0)).min(old_frame)
  if beyond_edge.length() < dog_margin {
    @slide_dog_to(@pixel_of(@dog_at).max(@margin()).min(@frame - @margin()))
  }
}

pub fn Camera.follow(edit self, motion: Motion) {
  @zoom.follow(motion, @across(), @down(), @most_scale())
}

// Zooms about the dog, so that he stays in view.
pub fn Camera.zoom_by(edit self, scale: F64) {
  pixel = @pixel_of(@dog_at)
  @follow(Motion { x: pixel.x, y: pixel.y, scale })
}

pub fn Camera.can_zoom_in(self) -> Bool { @zoom.scale < @most_scale() }
pub fn Camera.can_zoom_out(self) -> Bool { @zoom.scale > 1.0 }

// Call this at a swap, with the place where the new dog is drawn.
pub fn Camera.turn_to(edit self, dog_at: Vector) { (@dog_at, @turn_left) = (dog_at, turn_seconds) }

// Call this just before each frame is drawn. While the dog moves, the view eases toward having him
// in its middle half. He can outrun that, so once he's near an edge it keeps pace with him.
pub fn Camera.follow_dog(edit self, dog: Dog, progress: F64, seconds: F64) {
  last_pixel = @pixel_of(@dog_at)
  @dog_at = dog.drawn_at(progress)
  pixel = @pixel_of(@dog_at)
  chase = if dog.velocity.length() > 1.0 { min(seconds * 3.0, 1.0) } else { 0.0 }
  ease = max(chase, @turn(seconds))
  eased = pixel.mix(pixel.max(@frame * 0.25).min(@frame * 0.75), ease)

  // If the player has moved the view away from him, it mustn't jump back.
  margin = @margin()
  @slide_dog_to(eased.max(last_pixel.min(margin)).min(last_pixel.max(@frame - margin)))
}

pub fn Camera.place_at(self, pixel: Vector) -> Vector {
  moor_size * vec2(
    zoom.point_at(pixel.x, @zoom.x, @zoom.scale, @across()),
    zoom.point_at(pixel.y, @zoom.y, @zoom.scale, @down()),
  )
}

pub fn Camera.pixel_of(self, place: Vector) -> Vector {
  vec2(
    zoom.drawn_at(place.x / moor_size.x, @zoom.x, @zoom.scale, @across()),
    zoom.drawn_at(place.y / moor_size.y, @zoom.y, @zoom.scale, @down()),
  )
}

// This is none for a place that's in view.
pub fn Camera.bearing_of(self, place: Vector) -> Bearing? {
  way = @pixel_of(place) - @frame / 2.0
  share = way / @frame
  reach = max(share.x.abs(), share.y.abs()) * 2.0
  if reach <= 1.0 { return none }
  Bearing { edge: share / reach + 0.5, angle: way.y.atan2(way.x) }
}

pub fn Camera.view(self) -> Camera2d {
  top_left = @place_at(vec2(0.0, 0.0))
  Camera2d { top_left: top_left.to_f32(), size: (@place_at(@frame) - top_left).to_f32() }
}

// Returns the share of the remaining way that the view should go in this frame. It slows at the
// end.
fn Camera.turn(edit self, seconds: F64) -> F64 {
  if @turn_left == 0.0 { return 0.0 }
  had = replace(edit @turn_left, max(@turn_left - seconds, 0.0))
  1.0 - (@turn_left / had).powi(2)
}

// Moves the view so that the dog is drawn at this pixel, or as near as the moor's edges allow.
fn Camera.slide_dog_to(edit self, pixel: Vector) {
  way = pixel - @pixel_of(@dog_at)
  @follow(Motion { x: pixel.x, y: pixel.y, dx: way.x, dy: way.y })
}

fn Camera.margin(self) -> Vector { (@frame * 0.25).min(vec2(dog_margin, dog_margin)) }

// The pixels to a meter at which the whole moor just fits.
fn Camera.fit(self) -> F64 { min(@frame.x / moor_size.x, @frame.y / moor_size.y) }

fn Camera.most_scale(self) -> F64 { max(most_pixels_per_meter / @fit(), 1.0) }
fn Camera.across(self) -> Extent { Extent(@frame.x, moor_size.x * @fit()) }
fn Camera.down(self) -> Extent { Extent(@frame.y, moor_size.y * @fit()) }
