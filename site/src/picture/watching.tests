// Sheep who watch a dog, as the page draws them.
import test_tabs { BrowserTab, TestColor, css, wait }
import ../helpers/pixels { brightness, dye_of, pixel_in_view }
import ../helpers/tabs { draw_frame, open_moor }
import ../helpers/twin { twin_day }
import ../rules/brace { Name }
import ../rules/day { Day }
import ../rules/point { Point, direction }
import ../rules/sheep { Sheep }
import ../rules/shepherding { cap_to }

with test_tabs

// Both dogs lie where they start, and the view reaches 50 m to each side of them.
fn open_close_view(hour: Int) -> BrowserTab {
  tab = open_moor("/?ewes=30&hour={hour}")
  for _ in 0..2 { tab.press("z") }
  tab
}

// Each of the page's frames is four ticks.
fn pass_frame(edit twin: Day) {
  wait(200ms)
  for _ in 0..4 { twin.step(cap_to(Name.cap.start)) }
}

// The color at some meters ahead of a sheep and to her right, if she faces Tweed.
fn color_by(tab: BrowserTab, ewe: Sheep, ahead: F64, right: F64) -> TestColor {
  way = ewe.body.at.to(Name.tweed.start).normalize_or_zero()
  place = ewe.body.at.meters() + way * ahead + way.perpendicular() * right
  pixel = pixel_in_view(tab, Point.near(place))
  tab.color_at(css("canvas"), pixel.x, pixel.y)
}

// Her black face is on Tweed's side, with pale wool to the left and right of it.
fn faces_tweed(tab: BrowserTab, ewe: Sheep) -> Bool {
  face = brightness(color_by(tab, ewe, 1.15, 0.0))
  face < 45
    and [-0.5, 0.5].all(right => brightness(color_by(tab, ewe, 1.3, right)) > face + 70)
    and dye_of(color_by(tab, ewe, -0.3, 0.0)) == ewe.birth.farm
}

// Each of these ewes comes to a stand some 30 m east of the dogs, with her tail to them.
test "by day and by night, a close view shows a grazing ewe's black face turned west to the dogs" {
  set_time_limit(20m)
  (hour, number) = each((12, 98), (21, 136))
  tab = open_close_view(hour)
  var twin = twin_day(30, from_hour: hour)
  for _ in 0..35 { pass_frame(edit twin) }
  ewe = twin.flock.sheep[number]
  expect ewe.body.heading.x > 0.9 and Name.tweed.start.to(ewe.body.at).x > 25.0
  draw_frame(tab)
  expect faces_tweed(tab, ewe)
}

fn colors_round(tab: BrowserTab, ewe: Sheep) -> List<TestColor> {
  List.filled_by(16, k => {
    offset = direction(F64(k) * 0.4) * 1.1
    color_by(tab, ewe, offset.x, offset.y)
  })
}

test "a ewe who has begun to turn goes no further while the count is open" {
  set_time_limit(20m)
  tab = open_close_view(12)
  var twin = twin_day(30, from_hour: 12)
  expect twin.flock.sheep[98].body.velocity.length() > 0.3
  while twin.flock.sheep[98].body.velocity.length() >= 0.3 { pass_frame(edit twin) }
  ewe = copy twin.flock.sheep[98]
  tab.press("p")
  draw_frame(tab)
  at_first = colors_round(tab, ewe)
  wait(3s)
  draw_frame(tab)
  expect colors_round(tab, ewe) == at_first and not faces_tweed(tab, ewe)

  tab.press("escape")
  for _ in 0..4 { pass_frame(edit twin) }
  draw_frame(tab)
  expect faces_tweed(tab, twin.flock.sheep[98])
}
