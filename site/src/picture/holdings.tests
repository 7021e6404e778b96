import test_tabs { BrowserTab }
import ../looking { color_of, open_moor }
import ../rules/point { Point }

fn luma(tab: BrowserTab, place: Point) -> Int {
  color = color_of(tab, place)
  (color.r * 21 + color.g * 72 + color.b * 7) / 100
}

// How much brighter the brightest line is than the ground, on a walk outward from a place. It's
// summed over eight such walks, and each takes a step for each pixel of the whole view.
fn standing_out(tab: BrowserTab, middle: Point, first_angle: F64, from: F64, steps: u8) -> Int {
  var total = 0
  for k in 0..8 {
    way = point.direction(first_angle + F64(k) * 0.7)
    walk = List
      .filled_by(
        steps,
        pace => luma(tab, Point.near(middle.meters() + way * (from + F64(pace) * 0.4))),
      )
      .sorted()
    total += walk[walk.size - 1] - walk[walk.size / 2]
  }

  total
}

fn contours(tab: BrowserTab, farm: Farm) -> Int { standing_out(tab, farm.summit, 1.0, 14.0, 20) }

fn ring(tab: BrowserTab, farm: Farm) -> Int {
  standing_out(tab, farm.pen, farm.gate_angle + 0.7, 23.0, 7)
}

test "by day and by night, the purple contours and ring stand out as well as the yellow ones"
    with test_tabs {
  set_time_limit(20m)
  tab = open_moor("/?ewes=1&hour={each(12, 22)}")
  expect contours(tab, :purple) >= contours(tab, :yellow)
  expect ring(tab, :purple) >= ring(tab, :yellow)
}
