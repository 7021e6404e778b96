import test_tabs { TestColor, css, wait }
import ../helpers/pixels { brightness, color_of, pixel_of }
import ../helpers/tabs { draw_frame, open_moor }
import ../helpers/twin { twin_day }
import ../helpers/working { send_dog }
import ../rules/brace { Name }
import ../rules/dawn { EweCount, ewes_per_farm }
import ../rules/day { Day }
import ../rules/land
import ../rules/pace { ticks_per_second }
import ../rules/point { Point, at }
import ../rules/shepherding { cap_to }

// The dog is sent here for three seconds, at noon, when a sheep's shadow is short.
const goal = at(96.0, 156.0)

fn day_after_run(ewes_each: EweCount) -> Day {
  var twin = twin_day(ewes_each, from_hour: 12)
  for _ in 0..60 { twin.step(cap_to(goal)) }
  twin
}

fn colors_after_run(ewes_each: EweCount, places: [Point]) -> List<TestColor> {
  tab = open_moor("/?hour=12&ewes={ewes_each}")
  send_dog(tab, goal)
  wait(2800ms)
  draw_frame(tab)
  colors = places.map(place => color_of(tab, place))
  tab.close()
  colors
}

fn wear_in(twin: Day, place: Point) -> u32 {
  tracks.wear_of(twin.tracks.marks[tracks.grid.index_of(place)])
}

fn has_sheep_near(twin: Day, place: Point) -> Bool {
  twin.flock.sheep.any(one => one.body.at.is_within(3, place))
}

fn is_untouched(twin: Day, place: Point) -> Bool {
  var marked = 0
  tracks.grid.each_around(place, cell => {
    if twin.tracks.marks[cell] != 0 { marked += 1 }
  })

  marked == 0 and not has_sheep_near(twin, place)
}

fn difference(one: TestColor, other: TestColor) -> Int {
  (one.r - other.r).abs() + (one.g - other.g).abs() + (one.b - other.b).abs()
}

// Two pages have the same light and the same dog, but one has hardly any sheep.
test "tracks are drawn where the sheep ran, and not on the ground beside them" with test_tabs {
  set_time_limit(20m)
  (busy, quiet) = (day_after_run(ewes_per_farm), day_after_run(1))
  ground = List
    .filled_by(tracks.grid.count(), cell => tracks.grid.middle_of(cell))
    .filter(place => place.is_within(30, goal) and is_untouched(quiet, place))
  ruts = ground.filter(place => wear_in(busy, place) >= 25 and not has_sheep_near(busy, place))
  verges =
    ground.filter(place => ruts.any(rut => rut.is_within(2, place)) and is_untouched(busy, place))
  expect ruts.size >= 20 and verges.size >= 20

  trodden = colors_after_run(ewes_per_farm, ruts + verges)
  fresh = colors_after_run(1, ruts + verges)
  changes = List.filled_by(fresh.size, k => difference(trodden[k], fresh[k]))

  // One rut crosses a boulder, which hardly takes a mark.
  expect changes[..ruts.size].count(change => change > 20) * 10 >= ruts.size * 9
  expect changes[ruts.size..] == List.filled(verges.size, 0)
}

// The dog lies where he starts, on grass, and the view is zoomed in on him as far as it goes.
const close_pixels_per_meter = 20.0
const close_seconds = 20

fn day_after_wait(ewes_each: EweCount) -> Day {
  var twin = twin_day(ewes_each, from_hour: 12)
  for _ in 0..close_seconds * ticks_per_second { twin.step(cap_to(Name.cap.start)) }
  twin
}

fn close_brightness_after_wait(ewes_each: EweCount, places: [Point]) -> List<Int> {
  tab = open_moor("/?hour=12&ewes={ewes_each}")
  dog_pixel = pixel_of(tab, Name.cap.start)
  for _ in 0..3 { tab.press("z") }
  expect tab.is_disabled("Zoom in")
  wait(1s * close_seconds - 200ms)
  draw_frame(tab)
  found = places.map(place => {
    pixel = dog_pixel + Name.cap.start.to(place) * close_pixels_per_meter
    brightness(tab.color_at(css("canvas"), pixel.x, pixel.y))
  })

  tab.close()
  found
}

fn is_by_rut(twin: Day, place: Point) -> Bool {
  var ruts = 0
  tracks.grid.each_around(place, cell => {
    if tracks.wear_of(twin.tracks.marks[cell]) > 1 { ruts += 1 }
  })

  ruts > 0
}

test "a close view shows the prints of a sheep who cuts no rut, and nothing beside them"
    with test_tabs {
  set_time_limit(20m)
  (busy, quiet) = (day_after_wait(150), day_after_wait(1))
  grass = List
    .filled_by(tracks.grid.count(), cell => tracks.grid.middle_of(cell))
    .filter(
      place => Name.cap.start.to(place).x.abs() < 22.0 and Name.cap.start.to(place).y.abs() < 13.0
    )
    .filter(
      place => land.heather(place.meters().to_f32()) < 0.05
        and land.from_beck(place.meters().to_f32()) > 2.0
    )
    .filter(place => is_untouched(quiet, place) and not has_sheep_near(busy, place))
  steps = grass.filter(place => wear_in(busy, place) == 1 and not is_by_rut(busy, place))
  verges =
    grass.filter(place => steps.any(step => step.is_within(2, place)) and is_untouched(busy, place))
  expect steps.size >= 20 and verges.size >= 20

  trodden = close_brightness_after_wait(150, steps + verges)
  fresh = close_brightness_after_wait(1, steps + verges)
  darkening = List.filled_by(fresh.size, k => fresh[k] - trodden[k])

  // Most prints are faint, and the middle of a cell may miss its print.
  expect darkening[..steps.size].count(change => change >= 5) * 10 >= steps.size
  expect darkening[steps.size..] == List.filled(verges.size, 0)
}
