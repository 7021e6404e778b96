import vectors { vec2 }
import ./day { Day }
import ./dog { Dog }
import ./farms { Farm }
import ./flock { Flock }
import ./mind
import ./moor { Moor }
import ./pace { tick_seconds, ticks_per_second }
import ./pens
import ./point { at, direction }
import ./shepherding { far_dog }

fn play(edit today: Day, orders: Orders, seconds: u8) {
  for _ in 0..Int(seconds) * ticks_per_second { today.step(orders.posts) }
}

test "a dog who's left running holds his post on his feet, until he's ordered and lies down" {
  var today = Day(1, ewes_each: 1), orders = Orders()
  post = at(187.0, 208.0)
  orders.send(post)
  play(edit today, orders, 1)
  expect today.dogs.cap.stance == :running
  orders.swap()
  play(edit today, orders, 60)
  expect today.dogs.cap.at.is_within(1, post) and today.dogs.cap.stance == :walking
  expect mind.look_for_dog(today.moor.walls, at(154.0, 208.0), today.dogs.cap) is not none
  expect mind.look_for_dog(today.moor.walls, at(152.0, 208.0), today.dogs.cap) is none

  orders.swap()
  play(edit today, orders, 5)
  expect today.dogs.cap.stance == :walking
  orders.send(at(193.0, 208.0))
  play(edit today, orders, 4)
  expect today.dogs.cap.at.is_within(1, at(193.0, 208.0)) and today.dogs.cap.stance == :lying

  orders.swap()
  play(edit today, orders, 60)
  expect today.dogs.cap.at.is_within(1, at(193.0, 208.0)) and today.dogs.cap.stance == :lying
  expect today.dogs.tweed.at == at(193.0, 108.0) and today.dogs.tweed.stance == :lying
}

test "a dog who's left barking finishes his bark, and stays on his feet" {
  var today = Day(1, ewes_each: 1), orders = Orders()
  today.bark(:cap)
  orders.swap()
  for _ in 0..15 { today.step(orders.posts) }
  expect today.dogs.cap.stance == :barking
  play(edit today, orders, 10)
  expect today.dogs.cap.stance == :walking and today.dogs.tweed.stance == :lying
}

test "orders that come just before a swap, with no tick between, are still the first dog's" {
  var today = Day(1, ewes_each: 1), orders = Orders()
  orders.send(at(87.0, 108.0))
  orders.bark()
  orders.swap()
  expect orders.take_barks() == Brace { cap: true, tweed: false }
  play(edit today, orders, 10)
  expect today.dogs.cap.at.is_within(1, at(87.0, 108.0)) and today.dogs.cap.stance == :walking
}

// Ten rows of ten, two meters apart, with their middle 25 m straight out from their own gate.
fn hundred_at_gate(farm: Farm) -> Flock {
  (middle, outward) = (pens.outside_gate(farm, 25.0).meters(), direction(farm.gate_angle))
  var flock = Flock()
  for k in 0..100 {
    offset = vec2(F64(k % 10) - 4.5, F64(k / 10) - 4.5).rotate(outward) * 2.0
    flock.add_ewe(farm, farm.summit, Point.near(middle + offset), F64(k) / 100.0)
  }

  flock
}

test "a dog who's left on his feet behind a flock pens it, and one who's left lying doesn't" {
  (farm, is_on_his_feet, moor) = (each(Farm.all), each(true, false), Moor())
  post = Post { at: pens.outside_gate(farm, 40.0), is_held: true }
  var flock = hundred_at_gate(farm), left = Dog(post.at)
  if is_on_his_feet { left.bark() }
  for _ in 0..5 * ticks_per_second { left.step(post) }
  for tick in 0..20 * ticks_per_second {
    left.step(post)
    flock.step(moor, Brace { cap: far_dog(), tweed: left }, F64(tick) * tick_seconds)
  }

  penned = flock.sheep.count(one => one.is_in_own_pen())
  if is_on_his_feet { expect penned >= 80 } else { expect penned < 10 }
}
