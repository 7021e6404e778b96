import ../rules/layout
import ../rules/point { Point }

test "every wall is stone from end to end, and there's no stone where there's no wall" {
  all = layout.all_walls()
  places = of_walls(all).map(stone => Point.near(stone.at.to_f64()))
  expect places.all(place => walls.clearance(all, place, 1.0) < 0.6)
  for stretch in all.flat_map(wall => wall.stretches) {
    for k in 0..=10 {
      on_wall = Point.near(stretch.from.meters().mix(stretch.to.meters(), F64(k) / 10.0))
      expect places.any(place => place.is_within(1, on_wall))
    }
  }
}
