import test_tabs { BrowserTab }
import ../helpers/pixels { color_of }
import ../helpers/tabs { open_moor }
import ../rules/land
import ../rules/point { Point }

fn luma(tab: BrowserTab, place: Point) -> Int {
  color = color_of(tab, place)
  (color.r * 21 + color.g * 72 + color.b * 7) / 100
}

// A walk outward from a place, which takes a step for each pixel of the whole view.
fn walk_from(middle: Point, angle: F64, from: F64, steps: u8) -> List<Point> {
  way = point.direction(angle)
  List.filled_by(steps, pace => Point.near(middle.meters() + way * (from + F64(pace) * 0.4)))
}

// How much brighter the brightest line on a walk is than the ground.
fn brightest_line(tab: BrowserTab, walk: [Point]) -> Int {
  lumas = walk.map(place => luma(tab, place)).sorted()
  lumas[lumas.size - 1] - lumas[lumas.size / 2]
}

// This is summed over eight walks.
fn standing_out(tab: BrowserTab, middle: Point, first_angle: F64, from: F64, steps: u8) -> Int {
  var total = 0
  for k in 0..8 {
    total += brightest_line(tab, walk_from(middle, first_angle + F64(k) * 0.7, from, steps))
  }

  total
}

fn contours(tab: BrowserTab, farm: Farm) -> Int { standing_out(tab, farm.summit, 1.0, 14.0, 20) }

fn ring(tab: BrowserTab, farm: Farm) -> Int {
  standing_out(tab, farm.pen, farm.gate_angle + 0.7, 23.0, 7)
}

test "by day and by night, the purple contours and ring stand out as well as the yellow ones"
    with test_tabs {
  set_time_limit(20m)
  tab = open_moor("/?ewes=1&hour={each(12, 22)}")
  expect contours(tab, :purple) >= contours(tab, :yellow)
  expect ring(tab, :purple) >= ring(tab, :yellow)
}

// How far a hill's contours stand out, as the mean of the walks that keep to heather, or off it.
fn contrast(tab: BrowserTab, farm: Farm, on_heather: Bool) -> Int {
  walks = List
    .filled_by(31, k => walk_from(farm.summit, F64(k) * 0.2, 16.0, 20))
    .filter(walk => walk.all(place => (land.heather(place.meters().to_f32()) > 0.5) == on_heather))
  expect walks.size >= 3
  walks.sum(walk => brightest_line(tab, walk)) / walks.size
}

test "the red and blue contours show as well as the lilac on heather, and the yellow on grass"
    with test_tabs {
  set_time_limit(20m)
  tab = open_moor("/?ewes=1&hour=12")
  for (is_heather, best) in [(true, Farm.purple), (false, Farm.yellow)] {
    standard = contrast(tab, best, is_heather)
    expect contrast(tab, :red, is_heather) >= standard
    expect contrast(tab, :blue, is_heather) >= standard
  }
}
