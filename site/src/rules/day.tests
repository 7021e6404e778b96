import ./point { at }
import ./shepherding { cap_to }

fn gather(edit day: Day, farm: Farm) {
  to_pen = shepherding.ways_to_pen(day, farm)
  while shepherding.next_goal(day, farm, to_pen) is some(goal) {
    for _ in 0..ticks_per_second / 2 { day.step(cap_to(goal)) }
  }
}

test "one dog can pen every sheep of a small flock by sunset" {
  set_time_limit(5m)
  var day = Day(each(1, 2), ewes_each: 16)
  for farm in Farm.all { gather(edit day, farm) }
  expect day.counts == List.filled(5, Count { penned: 20 })
  expect day.phase() == :gathered
}

test "a whole farm's 500 can be sorted out of the full flock, and fit in their pen" {
  set_time_limit(10m)
  var day = Day(1)
  gather(edit day, :purple)
  expect day.counts[Int(Farm.purple)] == Count { penned: 500 }
  expect day.counts.all(count => count.total() == 500)
}

// The dog runs to and fro over the whole moor, and then eases off, so that each sheep hurries home.
fn stir(edit day: Day) {
  for corner in [
    at(30.0, 40.0), at(370.0, 40.0), at(370.0, 112.0), at(30.0, 112.0), at(30.0, 184.0),
    at(370.0, 184.0),
  ] {
    while not day.dogs.cap.at.is_within(5, corner) { day.step(cap_to(corner)) }
  }

  for _ in 0..10 * ticks_per_second { day.step(cap_to(at(400.0, 224.0))) }
}

// These are the first two days that the page gives.
test "one dog can pen all 2,500 sheep by sunset" {
  set_time_limit(30m)
  var day = Day(each(1, 2))
  for _ in 0..3 { stir(edit day) }
  for farm in [Farm.purple, :blue, :yellow, :red, :green] { gather(edit day, farm) }
  expect day.counts == List.filled(5, Count { penned: 500 })
  expect day.phase() == :gathered and day.minutes() < 19 * 60
}

test "a minute passes on the moor in each second" {
  var day = Day(1, ewes_each: 1)
  for _ in 0..3 * ticks_per_second { day.step(cap_to(Name.cap.start)) }
  expect day.minutes() == 7 * 60 + 3
}
