import test_tabs { TestColor, wait }
import ../looking { color_of, look, open_moor, send_dog, twin_day }
import ../rules/dawn { EweCount, ewes_per_farm }
import ../rules/day { Day }
import ../rules/point { Point, at }

// The dog is sent here for three seconds, at noon, when a sheep's shadow is short.
const goal = at(96.0, 156.0)

fn day_after_run(ewes_each: EweCount) -> Day {
  var twin = twin_day(ewes_each, from_hour: 12)
  for _ in 0..60 { twin.step(goal) }
  twin
}

fn colors_after_run(ewes_each: EweCount, places: [Point]) -> List<TestColor> {
  tab = open_moor("/?hour=12&ewes={ewes_each}")
  send_dog(tab, goal)
  wait(2800ms)
  look(tab)
  colors = places.map(place => color_of(tab, place))
  tab.close()
  colors
}

fn wear_in(twin: Day, place: Point) -> u32 {
  tracks.wear_of(twin.tracks.marks[tracks.grid.index_of(place)])
}

fn has_sheep_near(twin: Day, place: Point) -> Bool {
  twin.flock.sheep.any(one => one.body.at.is_within(3, place))
}

fn is_untouched(twin: Day, place: Point) -> Bool {
  var marked = 0
  tracks.grid.each_around(place, cell => {
    if twin.tracks.marks[cell] != 0 { marked += 1 }
  })

  marked == 0 and not has_sheep_near(twin, place)
}

fn difference(one: TestColor, other: TestColor) -> Int {
  (one.r - other.r).abs() + (one.g - other.g).abs() + (one.b - other.b).abs()
}

// Two pages have the same light and the same dog, but one has hardly any sheep.
test "tracks are drawn where the sheep ran, and not on the ground beside them" with test_tabs {
  set_time_limit(20m)
  (busy, quiet) = (day_after_run(ewes_per_farm), day_after_run(1))
  ground = List
    .filled_by(tracks.grid.count(), cell => tracks.grid.middle_of(cell))
    .filter(place => place.is_within(30, goal) and is_untouched(quiet, place))
  ruts = ground.filter(place => wear_in(busy, place) >= 25 and not has_sheep_near(busy, place))
  verges =
    ground.filter(place => ruts.any(rut => rut.is_within(2, place)) and is_untouched(busy, place))
  expect ruts.size >= 20 and verges.size >= 20

  trodden = colors_after_run(ewes_per_farm, ruts + verges)
  fresh = colors_after_run(1, ruts + verges)
  changes = List.filled_by(fresh.size, k => difference(trodden[k], fresh[k]))

  // One rut crosses a boulder, which hardly takes a mark.
  expect changes[..ruts.size].count(change => change > 20) * 10 >= ruts.size * 9
  expect changes[ruts.size..] == List.filled(verges.size, 0)
}
