// Working a dog with the mouse, and seeing whether he barks.
import test_tabs { BrowserTab, css }
import ../rules/point { Point }
import ./pixels { brightness, color_of, pixel_of }
import ./tabs { draw_frame }

pub fn send_dog(tab: BrowserTab, place: Point) {
  pixel = pixel_of(tab, place)
  tab.point_at(css("canvas"), pixel.x, pixel.y)
}

pub fn click(tab: BrowserTab, place: Point) {
  send_dog(tab, place)
  tab.pointer_down()
  tab.pointer_up()
}

// Whether these steps light up some ground, which should be too far off for any but a barking dog.
pub fn barks(tab: BrowserTab, far_off: Point, steps: fn()) -> Bool {
  draw_frame(tab)
  before = brightness(color_of(tab, far_off))
  steps()
  draw_frame(tab)
  change = brightness(color_of(tab, far_off)) - before
  expect change > 5 or change.abs() <= 2
  change > 5
}
