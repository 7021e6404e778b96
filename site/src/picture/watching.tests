// Sheep who watch a dog, as the page draws them.
import test_tabs { BrowserTab, TestColor, css, role, wait }
import vectors { vec2 }
import ../helpers/pixels { brightness, dye_of, pixel_in_view }
import ../helpers/tabs { draw_frame, open_moor }
import ../helpers/twin { twin_day }
import ../rules/brace { Name }
import ../rules/day { Day }
import ../rules/point { Point, Vector, direction }
import ../rules/sheep { Sheep }
import ../rules/shepherding { cap_to }
import ../rules/walls

with test_tabs

// Both dogs lie where they start, and the view reaches 50 m to each side of them.
fn open_close_view(hour: Int) -> BrowserTab {
  tab = open_moor("/?ewes=30&hour={hour}")
  for _ in 0..2 { tab.press("z") }
  tab
}

// Each of the page's frames is four ticks.
fn pass_frame(edit twin: Day) {
  wait(200ms)
  for _ in 0..4 { twin.step(cap_to(Name.cap.start)) }
}

// The color at some meters ahead of a sheep and to her right, if she faces this way.
fn color_by(tab: BrowserTab, ewe: Sheep, way: Vector, ahead: F64, right: F64) -> TestColor {
  place = ewe.body.at.meters() + way * ahead + way.perpendicular() * right
  pixel = pixel_in_view(tab, Point.near(place))
  tab.color_at(css("canvas"), pixel.x, pixel.y)
}

fn way_to(name: Name, ewe: Sheep) -> Vector { ewe.body.at.to(name.start).normalize_or_zero() }

// Her black face is on his side, with pale wool to the left and right of it.
fn faces(tab: BrowserTab, ewe: Sheep, name: Name) -> Bool {
  way = way_to(name, ewe)
  face = brightness(color_by(tab, ewe, way, 1.15, 0.0))
  face < 45
    and [-0.5, 0.5].all(right => brightness(color_by(tab, ewe, way, 1.3, right)) > face + 70)
    and dye_of(color_by(tab, ewe, way, -0.3, 0.0)) == ewe.birth.farm
}

// Each of these ewes comes to a stand some 30 m east of the dogs, with her tail to them.
test "by day and by night, a close view shows a grazing ewe's black face turned west to the dogs" {
  set_time_limit(20m)
  (hour, number) = each((12, 98), (21, 136))
  tab = open_close_view(hour)
  var twin = twin_day(30, from_hour: hour)
  for _ in 0..35 { pass_frame(edit twin) }
  ewe = twin.flock.sheep[number]
  expect ewe.body.heading.x > 0.9 and Name.tweed.start.to(ewe.body.at).x > 25.0
  draw_frame(tab)
  expect faces(tab, ewe, :tweed)
}

test "a ewe who has the old wall between her and the dogs isn't turned to either" {
  set_time_limit(20m)
  tab = open_close_view(12)
  var twin = twin_day(30, from_hour: 12)
  for _ in 0..35 { pass_frame(edit twin) }
  draw_frame(tab)
  expect tab.texts(role(:timer)) == ["Day 1, 12:07 pm"] and faces(tab, twin.flock.sheep[98], :tweed)

  ewe = twin.flock.sheep[144]
  expect ewe.birth.farm == :purple and (ewe.body.at.meters() - vec2(217.6, 87.1)).length() < 0.1
  expect not ewe.is_frightened() and ewe.body.velocity.length() < 0.3
  for name in Name.all {
    expect ewe.body.at.is_within(50, name.start)
    expect not walls.is_clear(twin.moor.walls, ewe.body.at, name.start)
    expect not faces(tab, ewe, name)
  }

  // She still faces south east. Her dye is behind her, and her head is somewhere in its sweep.
  way = ewe.body.heading
  expect way.dot(vec2(1.0, 1.0).normalize_or_zero()) > 0.92
  expect [-0.25, 0.0, 0.25].any(right => brightness(color_by(tab, ewe, way, 1.2, right)) < 45)
  expect dye_of(color_by(tab, ewe, way, -0.3, 0.0)) == :purple
}

fn colors_round(tab: BrowserTab, ewe: Sheep) -> List<TestColor> {
  List.filled_by(16, k => {
    offset = direction(F64(k) * 0.4) * 1.1
    color_by(tab, ewe, way_to(:tweed, ewe), offset.x, offset.y)
  })
}

test "a ewe who has begun to turn goes no further while the count is open" {
  set_time_limit(20m)
  tab = open_close_view(12)
  var twin = twin_day(30, from_hour: 12)
  expect twin.flock.sheep[98].body.velocity.length() > 0.3
  while twin.flock.sheep[98].body.velocity.length() >= 0.3 { pass_frame(edit twin) }
  ewe = copy twin.flock.sheep[98]
  tab.press("p")
  draw_frame(tab)
  at_first = colors_round(tab, ewe)
  wait(3s)
  draw_frame(tab)
  expect colors_round(tab, ewe) == at_first and not faces(tab, ewe, :tweed)

  tab.press("escape")
  for _ in 0..4 { pass_frame(edit twin) }
  draw_frame(tab)
  expect faces(tab, twin.flock.sheep[98], :tweed)
}
