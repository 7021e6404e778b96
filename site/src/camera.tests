fn is_near(a: Vector, b: Vector) -> Bool { (a - b).length() < 0.01 }

test "a wide frame shows the whole moor in its middle" {
  camera = Camera(vec2(1000.0, 448.0))
  expect is_near(camera.pixel_of(vec2(0.0, 0.0)), vec2(100.0, 0.0))
  expect is_near(camera.place_at(vec2(900.0, 448.0)), moor_size)
}

test "the moor fills a tall frame's height" {
  expect is_near(Camera(vec2(300.0, 672.0)).view().size.to_f64(), vec2(100.0, 224.0))
}

test "a close view slides after the dog, and stops at the moor's edge" {
  var camera = Camera(vec2(800.0, 448.0))
  camera.zoom_by(4.0)
  camera.keep_in_view(vec2(300.0, 112.0), 1.0)
  expect is_near(camera.pixel_of(vec2(300.0, 112.0)), vec2(600.0, 224.0))
  camera.keep_in_view(moor_size, 1.0)
  expect is_near(camera.pixel_of(moor_size), vec2(800.0, 448.0))
}

expect Camera(vec2(0.0, 0.0)).view().size.is_finite()
