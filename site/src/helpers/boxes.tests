// Measuring where the page's parts stand, in pixels of the window.
import test_tabs { BoundingBox }
import vectors { vec2 }
import ../rules/point { Vector }

pub fn middle_of(box: BoundingBox) -> Vector {
  vec2(box.x + box.width / 2.0, box.y + box.height / 2.0)
}

pub fn distance(box: BoundingBox, pixel: Vector) -> F64 {
  corner = vec2(box.x, box.y)
  (pixel.max(corner).min(corner + vec2(box.width, box.height)) - pixel).length()
}

pub fn gap(one: BoundingBox, other: BoundingBox) -> F64 {
  vec2(
    max(max(one.x - other.x - other.width, other.x - one.x - one.width), 0.0),
    max(max(one.y - other.y - other.height, other.y - one.y - one.height), 0.0),
  ).length()
}

pub fn encloses(outer: BoundingBox, inner: BoundingBox) -> Bool {
  outer.x <= inner.x
    and inner.x + inner.width <= outer.x + outer.width
    and outer.y <= inner.y
    and inner.y + inner.height <= outer.y + outer.height
}
