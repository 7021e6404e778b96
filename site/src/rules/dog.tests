import ./point { at }

fn send(edit dog: Dog, goal: Point, seconds: u8) {
  for _ in 0..Int(seconds) * ticks_per_second { dog.step(Post { at: goal }) }
}

test "the dog runs to where he's sent, stands a moment and lies down" {
  var dog = Dog(at(100.0, 100.0))
  goal = at(180.0, 100.0)
  send(edit dog, goal, 1)
  expect dog.stance == :running
  send(edit dog, goal, 2)
  expect dog.stance == :walking and dog.at.is_within(1, goal)
  send(edit dog, goal, 2)
  expect dog.stance == :lying
}

test "a bark gets the dog up, and is soon over" {
  var dog = Dog(at(100.0, 100.0))
  dog.bark()
  dog.step(Post { at: at(100.0, 100.0) })
  expect dog.stance == :barking
  send(edit dog, at(100.0, 100.0), 1)
  expect dog.stance == :walking
}

test "the dog turns to face the way that he runs" {
  var dog = Dog(at(100.0, 100.0))
  send(edit dog, at(20.0, 100.0), 1)
  expect dog.heading == vec2(-1.0, 0.0)
}
