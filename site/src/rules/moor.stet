// The part of the world that never changes: its walls, and each farm's way home.
import ./farms { Farm }
import ./layout
import ./point { Point, Vector }
import ./sight { Sight }
import ./trods { Trods }
import ./walls { Wall }

pub type Moor { pub readonly walls: List<Wall>, pub readonly sight: Sight, homeward: List<Trods> }
  // Sight and footsteps both go by all of the walls.
  claim identical(@walls, layout.all_walls())
  claim identical(@sight.walls, @walls)

pub fn Moor.new() -> Moor {
  stone = layout.all_walls()
  going = trods.going(stone)
  Moor {
    walls: stone,
    sight: Sight(stone),
    homeward: Farm.all.map(farm => Trods.toward(farm.summit, going)),
  }
}

// From hard against a wall, where there's no trod, the way home begins with a step away from it.
pub fn Moor.way_home(self, farm: Farm, from: Point) -> Vector {
  @homeward[Int(farm)].way_from(from) else walls.push_at(@walls, from, 3.0).normalize_or_zero()
}

// Whether a place is inside the boundary, and not hard against a wall.
pub fn Moor.is_walkable(self, place: Point) -> Bool { @homeward[0].reach(place) }
