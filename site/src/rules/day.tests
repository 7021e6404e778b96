import vectors { vec2 }
import ./farms { Farm }
import ./trods { Trods }

// A plain way to work a dog: twice a second, send him behind whichever of the farm's sheep is
// farthest from its pen. This stops when they're all in, or at sunset.
fn gather(edit day: Day, farm: Farm) {
  to_pen = Trods.toward(farm.pen, trods.going(day.moor.walls))
  while day.minutes() < sunset * 60 {
    loose = day.flock.sheep.filter(one => one.birth.farm == farm and not one.is_in_own_pen())
    last = loose.max_by(one => farm.pen.to(one.body.at).length()) else return
    way = to_pen.way_from(last.body.at) else vec2(0.0, 0.0)
    behind = Point.near(last.body.at.meters() - way * 5.0)
    for _ in 0..ticks_per_second / 2 { day.step(behind) }
  }
}

test "one dog can pen every sheep of a small flock by sunset" {
  set_time_limit(120s)
  var day = Day(each(1, 2), ewes_each: 16)
  for farm in Farm.all { gather(edit day, farm) }
  expect day.counts == List.filled(5, Count { penned: 20 })
}

test "a whole farm's 500 can be sorted out of the full flock, and fit in their pen" {
  set_time_limit(300s)
  var day = Day(1)
  gather(edit day, :purple)
  expect day.counts[Int(Farm.purple)] == Count { penned: 500 }
  expect day.counts.all(count => count.total() == 500)
}

test "a minute passes on the moor in each second" {
  var day = Day(1, ewes_each: 1)
  for _ in 0..3 * ticks_per_second { day.step(dog_start) }
  expect day.minutes() == 7 * 60 + 3
}
