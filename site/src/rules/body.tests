import ./point { at }

fn after_walking(wanted: Vector, ticks: Size) -> Body {
  stone = [Wall.through([at(50.0, 0.0), at(50.0, 200.0)])]
  var body = Body(at(40.0, 100.0), 0.8)
  for _ in 0..ticks { body = body.moved(stone, wanted, vec2(0.0, 0.0)) }
  body
}

test "a body that meets a wall on the slant slides along it" {
  body = after_walking(vec2(5.0, 5.0), 200)
  expect 48_000 < body.at.x < 49_500 and body.at.y > 148_000
}

test "no speed carries a body through a wall" {
  expect after_walking(vec2(each(10.0, 100.0, 5000.0), 0.0), 100).at.x < 50_000
}

test "a body faces the way that it walks" {
  expect after_walking(vec2(0.0, -3.0), 40).heading.y < -0.99
}
