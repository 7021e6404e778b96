// Dry stone walls, which a sheep can neither see through nor walk through.
import vectors { vec2 }
import ./line { Bounds, Line }
import ./point { Point, Vector }

// A run of straight stretches. Most questions about a wall are settled by its bounds alone.
pub type Wall { pub readonly stretches: List<Line>, bounds: Bounds }
  claim every stretch in @stretches { @bounds.covers(stretch.bounds()) }

pub fn Wall.through(corners: [Point]) -> Wall {
  require corners.size >= 2
  claim result.stretches.size == corners.size - 1
  claim every k in 1..corners.size {
    result.stretches[k - 1] == Line { from: corners[k - 1], to: corners[k] }
  }

  stretches = List.filled_by(corners.size - 1, k => Line { from: corners[k], to: corners[k + 1] })
  var bounds = stretches[0].bounds()
  for stretch in stretches { bounds = bounds.joined(stretch.bounds()) }
  Wall { stretches, bounds }
}

// What it means for a wall to stand between two points. The rules of sight are stated with this.
pub spec fn stand_between(walls: [Wall], from: Point, to: Point) -> Bool {
  any wall in walls {
    any stretch in wall.stretches { stretch.meets(Line { from, to }) }
  }
}

pub fn is_clear(walls: [Wall], from: Point, to: Point) -> Bool {
  claim result == not stand_between(walls, from, to)

  way = Line { from, to }
  bounds = way.bounds()
  not walls.any(
    wall => wall.bounds.overlaps(bounds) and wall.stretches.any(stretch => stretch.meets(way))
  )
}

// If this is true, each of the places can be seen from all the others, as in a round pen.
pub fn are_all_in_sight(walls: [Wall], places: [Point]) -> Bool {
  claim if result {
    every from in places {
      every to in places { not stand_between(walls, from, to) }
    }
  }

  var bounds = Bounds.of(places.first() else return true)
  for k, place in places {
    invariant every earlier in places[..k] { bounds.holds(earlier) }

    bounds = bounds.joined(Bounds.of(place))
  }

  walls.all(
    wall => not wall.bounds.overlaps(bounds)
      or wall.stretches.all(stretch => stretch.passes_by(places))
  )
}

// Points away from the walls that are within `reach` meters. Each stretch adds up to 1.0 to it, the
// more the nearer it is.
pub fn push_at(walls: [Wall], place: Point, reach: F64) -> Vector {
  var push = vec2(0.0, 0.0)
  each_stretch_near(walls, place, reach, stretch => {
    offset = stretch.offset_to(place)
    push += offset.normalize_or_zero() * max(1.0 - offset.length() / reach, 0.0)
  })

  push
}

// The distance to the nearest wall in meters, or `reach` if that's less.
pub fn clearance(walls: [Wall], place: Point, reach: F64) -> F64 {
  var nearest = reach
  each_stretch_near(walls, place, reach, stretch => {
    nearest = min(nearest, stretch.offset_to(place).length())
  })

  nearest
}

// Visits every stretch that's within `reach` meters, and perhaps a few that are a little farther.
pub fn each_stretch_near(walls: [Wall], place: Point, reach: F64, visit: fn(Line)) {
  around = Bounds.around(place, reach)
  for wall in walls {
    if not wall.bounds.overlaps(around) { continue }
    for stretch in wall.stretches {
      if stretch.may_enter(around) { visit(stretch) }
    }
  }
}
