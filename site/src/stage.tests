import test_tabs { BoundingBox, BrowserTab, css }
import ./looking { open_undrawn_moor, pixel_of }
import ./rules/pens

with test_tabs

fn name_box(tab: BrowserTab, name: Str) -> BoundingBox {
  tab.bounding_box(css(".place-name", text: name))
}

fn distance(box: BoundingBox, pixel: Vector) -> F64 {
  corner = vec2(box.x, box.y)
  (pixel.max(corner).min(corner + vec2(box.width, box.height)) - pixel).length()
}

test "a pen's name doesn't hide its floor" {
  set_time_limit(20m)
  tab = open_undrawn_moor("/?ewes=1")
  for farm in Farm.all {
    expect distance(name_box(tab, farm.title), pixel_of(tab, farm.pen)) > pens.wall_radius * 2.5
  }
}
