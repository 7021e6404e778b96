// A division of the moor into squares, which are numbered in rows from the north west.
import ./point { Point, at, millimeters_per_meter, moor_height, moor_width }

pub type Side = Int where 100 <= it <= 100_000
pub type Span = Int where 0 <= it <= 4000

// `side` is in millimeters.
pub type Cells { side: Side, pub readonly columns: Span, pub readonly rows: Span }

pub fn Cells.new(side: Side) -> Cells {
  Cells {
    side,
    columns: (moor_width * millimeters_per_meter).ceil_div(side),
    rows: (moor_height * millimeters_per_meter).ceil_div(side),
  }
}

pub fn Cells.count(self) -> Size { @columns * @rows }
pub fn Cells.column_of(self, place: Point) -> Span { place.x / @side }
pub fn Cells.row_of(self, place: Point) -> Span { place.y / @side }
pub fn Cells.index(self, column: Span, row: Span) -> Size { row * @columns + column }
pub fn Cells.index_of(self, place: Point) -> Size { @index(@column_of(place), @row_of(place)) }

// Visits the cell that a place is in, and those that touch it.
pub inline fn Cells.each_around(self, place: Point, visit: fn(Size)) {
  (middle_column, middle_row) = (@column_of(place), @row_of(place))
  for row in max(middle_row - 1, 0)..min(middle_row + 2, @rows) {
    for column in max(middle_column - 1, 0)..min(middle_column + 2, @columns) {
      visit(@index(column, row))
    }
  }
}

pub fn Cells.middle_of(self, index: Size) -> Point {
  meters = F64(@side) / F64(millimeters_per_meter)
  at((F64(index % @columns) + 0.5) * meters, (F64(index / @columns) + 0.5) * meters)
}

expect Cells(2000).index_of(at(5.0, 2.0)) == 202
expect Cells(2000).middle_of(202) == at(5.0, 3.0)
expect Cells(3000).index_of(at(400.0, 224.0)) == Cells(3000).count() - 1
