import random
import vectors { vec2 }
import ./layout
import ./point { at }

test "the quick test of sight agrees with trying every wall, all over the moor" {
  stone = layout.all_walls()
  sight = Sight(stone)
  reach = each(3.0, 16.0, 60.0)
  var rng = random.new(1), hidden = 0, in_plain_view = 0
  for _ in 0..20_000 {
    eye = at(rng.float() * 400.0, rng.float() * 224.0)
    place = Point.near(eye.meters() + (vec2(rng.float(), rng.float()) * 2.0 - 1.0) * reach)
    is_seen = walls.is_clear(stone, eye, place)
    expect sight.is_clear(eye, place) == is_seen
    if not is_seen { hidden += 1 }
    if sight.is_in_plain_view(eye, Bounds.of(place)) {
      expect is_seen
      in_plain_view += 1
    }
  }

  expect hidden > 200 and in_plain_view > 200
}
