// A trod is a sheep's path. A hill sheep knows the easiest way home from anywhere: round the walls,
// out through a gate, and by the grass rather than the deep heather.
import vectors { vec2 }
import ./cells { Cells }
import ./land
import ./point { Point, Vector }
import ./walls { Wall }

const grid = Cells(2000)

// This is over half of a cell, so a wall can't pass between two neighbors that are both open.
const wall_clearance = 1.1

const impassable = 1e9

// The least effort that it takes to reach one goal, from each cell.
pub type Trods { effort: List<F64> }

// The effort that it takes to cross each cell.
pub fn going(stone: [Wall]) -> List<F64> {
  List.filled_by(grid.count(), cell => going_at(stone, grid.middle_of(cell)))
}

fn going_at(stone: [Wall], place: Point) -> F64 {
  room = walls.clearance(stone, place, 6.0)
  if room < wall_clearance { return impassable }
  ground = place.meters().to_f32()
  wading = if land.from_beck(ground) < 0 { 2.0 } else { 0.0 }
  1.0 + wading + F64(land.heather(ground)) * 0.5 + (6.0 - room) * 0.5
}

pub fn Trods.toward(goal: Point, crossing: [F64]) -> Trods {
  var trods = Trods { effort: List.filled(grid.count(), impassable) }
  trods.effort[grid.index_of(goal)] = 0.0

  // This is the fast sweeping method. Each round lets a path take another half turn or more.
  for _ in 0..4 {
    for corner in 0..4 { trods.sweep(crossing, corner % 2 == 0, corner < 2) }
  }

  trods
}

fn Trods.sweep(edit self, crossing: [F64], is_eastward: Bool, is_southward: Bool) {
  for down in 1..grid.rows - 1 {
    row = if is_southward { down } else { grid.rows - 1 - down }
    for across in 1..grid.columns - 1 {
      cell = grid.index(if is_eastward { across } else { grid.columns - 1 - across }, row)
      if crossing[cell] == impassable { continue }
      @effort[cell] = min(@effort[cell], @effort_through_neighbors(cell, crossing[cell]))
    }
  }
}

// Where two neighbors are both near enough, the path runs on the slant between them.
fn Trods.effort_through_neighbors(self, cell: Size, crossing: F64) -> F64 {
  sideways = min(@effort[cell - 1], @effort[cell + 1])
  upright = min(@effort[cell - grid.columns], @effort[cell + grid.columns])
  gap = (sideways - upright).abs()
  if gap >= crossing { return min(sideways, upright) + crossing }
  (sideways + upright + (2.0 * crossing * crossing - gap * gap).sqrt()) / 2.0
}

pub fn Trods.reach(self, place: Point) -> Bool { @effort[grid.index_of(place)] < impassable }

// Which way to walk from here. There's no answer at the goal, or hard against a wall.
pub fn Trods.way_from(self, place: Point) -> Vector? {
  if not @reach(place) { return none }
  cell = grid.index_of(place)
  vec2(@fall_along(cell, 1), @fall_along(cell, grid.columns)).normalize()
}

// How much the effort falls toward the better of two opposite neighbors. It's negative if that's
// the earlier one.
fn Trods.fall_along(self, cell: Size, stride: Size) -> F64 {
  (earlier, later) = (@effort[cell - stride], @effort[cell + stride])
  fall = max(@effort[cell] - min(earlier, later), 0.0)
  if earlier < later { -fall } else { fall }
}
