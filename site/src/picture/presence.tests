import random
import ../rules/point { at }

fn anywhere(edit rng: random.Rng) -> Point { at(rng.float() * 60.0, rng.float() * 60.0) }

// The shader has a test of sight of its own, in F32s.
test "the pale ground stops just where a sheep can't see the dog" {
  var rng = random.new(1), hidden = 0
  for _ in 0..5000 {
    (dog, eye) = (anywhere(edit rng), anywhere(edit rng))
    (from, to) = (anywhere(edit rng), anywhere(edit rng))
    screen = Screen { from: dog.to(from).to_f32(), to: dog.to(to).to_f32() }
    is_hidden = not walls.is_clear([Wall.through([from, to])], eye, dog)
    expect screen.hides(dog.to(eye).to_f32()) == is_hidden
    if is_hidden { hidden += 1 }
  }

  expect hidden > 500
}
