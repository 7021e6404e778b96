import vectors { vec2 }

fn going_south(speed: F64) -> Body {
  Body {
    at: point.at(10.0, 10.1),
    was_at: point.at(10.0, 9.9),
    radius: 1.0,
    heading: vec2(0.0, 1.0),
    velocity: vec2(0.0, speed),
  }
}

fn marks_after(steps: [Body], is_heavy: Bool = true) -> List<u32> {
  var tracks = Tracks()
  for step in steps { tracks.tread(step, is_heavy) }
  tracks.marks.filter(mark => mark != 0)
}

test "a sheep who stands still leaves no mark" {
  expect marks_after([Body(point.at(10.0, 10.0), 1.0)]) == []
}

test "a mark keeps its heading, and a gallop cuts deeper than an amble" {
  expect marks_after([going_south(1.5)]) == [64 * 256 + 2]
  expect marks_after([going_south(9.0)]) == [64 * 256 + 30]
}

test "a light sheep leaves a print, but doesn't cut the ground" {
  expect marks_after(List.filled(3, going_south(9.0)), is_heavy: false) == [64 * 256 + 1]
}

test "wear adds up, until the ground is bare" {
  expect marks_after(List.filled(3, going_south(9.0))) == [64 * 256 + 90]
  expect marks_after(List.filled(50, going_south(9.0))) == [64 * 256 + 255]
}
