// A quick way to tell what a sheep can see close by. Each square of the moor has a list of the few
// stretches of wall that are near it, and most have none.
import ./cells { Cells }
import ./line { Bounds, Line }
import ./point { Point }
import ./walls { Wall, stand_between }

const grid = Cells(8000)

// From the middle of a square, this many meters each way takes in the squares round it.
const outlook_reach = 12.0

// An area, and the stretches of wall that may enter it.
data Outlook { area: Bounds, stretches: List<Line> }

spec fn Outlook.misses_none_of(self, stone: [Wall]) -> Bool {
  every wall in stone {
    every stretch in wall.stretches {
      if stretch.bounds().overlaps(@area) { @stretches.has(stretch) }
    }
  }
}

spec fn Outlook.adds_none_to(self, stone: [Wall]) -> Bool {
  every stretch in @stretches {
    any wall in stone { wall.stretches.has(stretch) }
  }
}

pub type Sight { pub readonly walls: List<Wall>, outlooks: List<Outlook> }
  claim every outlook in @outlooks {
    outlook.misses_none_of(@walls) and outlook.adds_none_to(@walls)
  }

pub fn Sight.new(stone: [Wall]) -> Sight {
  claim identical(result.walls, stone)

  Sight {
    walls: stone,
    outlooks: List.filled_by(grid.count(), cell => Outlook(stone, grid.middle_of(cell))),
  }
}

fn Outlook.new(stone: [Wall], middle: Point) -> Outlook {
  claim result.misses_none_of(stone) and result.adds_none_to(stone)

  area = Bounds.around(middle, outlook_reach)
  var stretches = List<Line>()
  for wall in stone {
    for stretch in wall.stretches {
      if stretch.bounds().overlaps(area) { stretches.push(stretch) }
    }
  }

  Outlook { area, stretches }
}

pub fn Sight.is_clear(self, eye: Point, place: Point) -> Bool {
  claim result == not stand_between(@walls, eye, place)

  outlook = @outlooks[grid.index_of(eye)]
  is_nearby = outlook.area.holds(eye) and outlook.area.holds(place)
  if not is_nearby { return walls.is_clear(@walls, eye, place) }
  way = Line { from: eye, to: place }
  not outlook.stretches.any(stretch => stretch.meets(way))
}

// If this is true, every place in the area can be seen. If it's false, some may be hidden.
pub fn Sight.is_in_plain_view(self, eye: Point, area: Bounds) -> Bool {
  claim every place: Point {
    if result and area.holds(place) { not stand_between(@walls, eye, place) }
  }

  outlook = @outlooks[grid.index_of(eye)]
  outlook.area.holds(eye)
    and outlook.area.covers(area)
    and not outlook.stretches.any(stretch => stretch.may_hide(eye, area))
}
