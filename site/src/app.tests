import test_tabs { TestColor, css, open_tab, role, wait }
import ./helpers/pixels { brightness, color_of, dye_of, pixel_of, shows_cap }
import ./helpers/tabs { draw_frame, open_moor }
import ./helpers/twin { send_cap_with_twin, twin_day }
import ./helpers/working { barks, click, send_dog }
import ./picture/geese
import ./rules/brace { Name }
import ./rules/day { Day }
import ./rules/farms { Farm }
import ./rules/land
import ./rules/pens
import ./rules/point { Point, at }
import ./rules/sheep { Sheep }
import ./rules/shepherding { cap_to }
import ./rules/tracks

with test_tabs

test "a browser with no GPU is told what it needs" {
  expect open_tab("/").texts(role(:alert)) == ["This page needs a browser that has WebGPU."]
}

test "the ground has a beck, grassy banks and heather" {
  set_time_limit(20m)
  tab = open_moor("/?ewes=1")
  water = color_of(tab, at(F64(land.beck_x(120)), 120.0))
  expect water.b > water.r + 30
  bank = color_of(tab, at(F64(land.beck_x(120)) - 8.0, 120.0))
  expect bank.g > bank.r and bank.g > bank.b + 25
  heather = color_of(tab, at(108.0, 166.0))
  expect heather.r > heather.g + 10 and heather.b > heather.g
}

test "a wall is drawn where it stands, with its morning shadow to the west" {
  set_time_limit(20m)
  tab = open_moor("/?ewes=1")
  (west, wall, east) =
    (color_of(tab, at(284.0, 72.0)), color_of(tab, at(286.0, 72.0)), color_of(tab, at(288.0, 72.0)))
  expect wall.b > east.b + 10
  expect brightness(west) < brightness(east) - 8
}

// A sheep who has walked a way since dawn, and is now standing still with no stranger to hide her.
fn resting(today: Day, farm: Farm, is_lamb: Bool) -> Sheep {
  found = today.flock.sheep.filter(
    one => one.birth.farm == farm and one.is_lamb() == is_lamb and one.body.walked > 5.0
  )
  found
      .filter(
        one => not today.flock.sheep.any(
          other => other.birth.farm != farm and other.body.at.is_within(3, one.body.at)
        )
      )
      .min_by(one => one.body.velocity.length())
    else panic("no sheep has walked")
}

test "each farm's ewes and lambs are drawn in its dye, where they've walked to" {
  set_time_limit(20m)
  tab = open_moor()
  var twin = twin_day()
  send_cap_with_twin(tab, edit twin, at(188.0, 108.0), 12)
  for farm in Farm.all {
    for is_lamb in [false, true] {
      body = resting(twin, farm, is_lamb).body
      expect dye_of(color_of(tab, Point.near(body.at.meters() - body.heading * 0.2))) == farm
    }
  }
}

test "the dog runs to the pointer" {
  set_time_limit(20m)
  tab = open_moor("/?ewes=1")
  goal = at(230.0, 30.0)
  expect shows_cap(tab, Name.cap.start) and not shows_cap(tab, goal)
  send_dog(tab, goal)
  wait(3s)
  draw_frame(tab)
  expect shows_cap(tab, goal) and not shows_cap(tab, Name.cap.start)
}

test "a bark lights the ground from which the dog is seen, but not behind a wall" {
  set_time_limit(20m)
  tab = open_moor("/?ewes=1")
  send_dog(tab, at(215.0, 14.0))
  wait(5s)
  draw_frame(tab)

  // Both are too far off for any dog but a barking one, and the second is beyond the boundary.
  (in_sight, hidden) = (at(262.0, 14.0), at(260.0, 0.5))
  hidden_before = color_of(tab, hidden)
  expect barks(tab, in_sight, () => click(tab, at(215.0, 14.0)))
  expect (brightness(color_of(tab, hidden)) - brightness(hidden_before)).abs() <= 2
}

test "zooming in enlarges the dog where he lies, and he still runs to the pointer" {
  set_time_limit(20m)
  tab = open_moor("/?ewes=1")
  beside = at(187.0, 110.5)
  expect not shows_cap(tab, beside)
  for _ in 0..3 { tab.click("Zoom in") }
  draw_frame(tab)
  expect shows_cap(tab, beside)

  send_dog(tab, at(240.0, 100.0))
  wait(2s)
  draw_frame(tab)
  expect shows_cap(tab, at(240.0, 100.0)) and not shows_cap(tab, beside)
}

test "the wheel and a pinch both zoom" {
  tab = open_tab("/")
  expect tab.is_disabled("Zoom out")
  tab.scroll_by(css("canvas"), 0.0, -100.0)
  expect tab.is_enabled("Zoom out")

  tab.finger_down(css("canvas"), 100.0, 100.0)
  tab.finger_down(css("canvas"), 380.0, 100.0, finger: 2)
  tab.finger_move(css("canvas"), 120.0, 100.0, finger: 2)
  expect tab.is_disabled("Zoom out")
}

// The heather that the twin's sheep have cut deeply, and have since left.
fn worn_heather(twin: Day) -> List<Point> {
  var places = List<Point>()
  for cell, mark in twin.tracks.marks {
    if tracks.wear_of(mark) >= 30 { places.push(tracks.grid.middle_of(cell)) }
  }

  places.retain(place => land.heather(place.meters().to_f32()) > 0.95)
  places.filter(place => not twin.flock.sheep.any(one => one.body.at.is_within(3, place)))
}

fn purpleness(color: TestColor) -> Int { color.b * 100 / max(color.g, 1) }

test "running sheep leave pale tracks in the heather, which outlast the loss of the GPU" {
  set_time_limit(20m)
  tab = open_moor()
  var twin = twin_day()
  goal = at(96.0, 156.0)
  for _ in 0..60 { twin.step(cap_to(goal)) }
  worn = worn_heather(twin).filter(place => place.is_within(28, goal))
  unworn =
    worn.map(place => (place, color_of(tab, place))).filter(((_, color)) => purpleness(color) > 115)
  expect unworn.size >= 5

  send_dog(tab, goal)
  wait(3s)
  tab.lose_gpu(1s)
  wait(3s)
  draw_frame(tab)

  // A purple contour may be drawn over a track, so each place is compared with how it was.
  for (place, before) in unworn {
    expect purpleness(color_of(tab, place)) < purpleness(before) - 5
  }
}

test "each farm's hill and pen have its name, its flag and its shepherd" {
  set_time_limit(20m)
  tab = open_moor()
  for farm in Farm.all {
    for pole in [farm.summit, pens.around(farm, pens.gate_spread, pens.wall_radius)] {
      expect dye_of(color_of(tab, Point { x: pole.x + 1600, y: pole.y + 550 })) == farm
    }

    stands = pens.around(farm, -0.55, 26.5)
    shoulder = stands.meters() + stands.to(Name.cap.start).normalize_or_zero().perpendicular() * 1.1
    expect dye_of(color_of(tab, Point.near(shoulder))) == farm

    south_of_pen = Point { ..farm.pen, y: farm.pen.y + 22_000 }
    for (name, place) in [(farm.hill, farm.summit), (farm.title, south_of_pen)] {
      (box, pixel) = (tab.bounding_box(css(".place-name", text: name)), pixel_of(tab, place))
      expect box.x < pixel.x < box.x + box.width and (box.y - pixel.y).abs() < 30.0
    }
  }
}

test "a tree stands by the beck, and geese fly over" {
  set_time_limit(20m)
  tab = open_moor("/?ewes=1")
  crown = color_of(tab, at(F64(land.beck_x(128)) + 7.0, 128.0))
  expect crown.r > crown.g and crown.r > crown.b * 2

  overhead = Point.near(geese.skein(7 * 60 + 35.8)[5].at.to_f64())
  wait(35s)
  draw_frame(tab)
  goose = color_of(tab, overhead)
  draw_frame(tab)
  expect brightness(goose) > brightness(color_of(tab, overhead)) + 40
}
