// Straight lines between two points, and an exact test of whether two of them meet.
import ./point { Easting, Point, Southing, Vector }

pub data Line { from: Point, to: Point }

// An upright rectangle, with its edges.
pub data Bounds { left: Easting, top: Southing, right: Easting, bottom: Southing }

pub fn Bounds.of(place: Point) -> Bounds {
  Bounds { left: place.x, top: place.y, right: place.x, bottom: place.y }
}

// The part of the moor that's up to `reach` meters each way from a place.
pub fn Bounds.around(place: Point, reach: F64) -> Bounds {
  Line { from: Point.near(place.meters() - reach), to: Point.near(place.meters() + reach) }.bounds()
}

pub fn Line.bounds(self) -> Bounds {
  Bounds {
    left: min(@from.x, @to.x),
    top: min(@from.y, @to.y),
    right: max(@from.x, @to.x),
    bottom: max(@from.y, @to.y),
  }
}

pub fn Bounds.holds(self, place: Point) -> Bool {
  @left <= place.x <= @right and @top <= place.y <= @bottom
}

pub fn Bounds.overlaps(self, other: Bounds) -> Bool {
  @left <= other.right and other.left <= @right and @top <= other.bottom and other.top <= @bottom
}

pub fn Bounds.covers(self, other: Bounds) -> Bool {
  @left <= other.left and other.right <= @right and @top <= other.top and other.bottom <= @bottom
}

pub fn Bounds.joined(self, other: Bounds) -> Bounds {
  Bounds {
    left: min(@left, other.left),
    top: min(@top, other.top),
    right: max(@right, other.right),
    bottom: max(@bottom, other.bottom),
  }
}

// This is positive on one side of the line, negative on the other, and zero in line with it.
fn Line.side_of(self, place: Point) -> Int {
  (@to.x - @from.x) * (place.y - @from.y) - (@to.y - @from.y) * (place.x - @from.x)
}

fn Line.has_to_one_side(self, other: Line) -> Bool {
  (first, second) = (@side_of(other.from), @side_of(other.to))
  (first > 0 and second > 0) or (first < 0 and second < 0)
}

// If this is true, the line doesn't come between any two of the places.
pub fn Line.passes_by(self, places: [Point]) -> Bool {
  claim if result {
    every from in places {
      every to in places { not @meets(Line { from, to }) }
    }
  }

  places.all(place => @side_of(place) > 0) or places.all(place => @side_of(place) < 0)
}

// Whether the span between `a` and `b` misses the one between `c` and `d`. A page does this much
// faster than it makes two Bounds, or calls min and max.
fn are_apart(a: Int, b: Int, c: Int, d: Int) -> Bool {
  if a < c { a < d and b < c and b < d } else { c < a and c < b and d < a and d < b }
}

pub fn Line.may_enter(self, area: Bounds) -> Bool {
  claim if area.left <= area.right and area.top <= area.bottom {
    result == @bounds().overlaps(area)
  }

  not are_apart(@from.x, @to.x, area.left, area.right)
    and not are_apart(@from.y, @to.y, area.top, area.bottom)
}

// Lines that only touch count as meeting, so nothing slips through the joint between two of them.
pub fn Line.meets(self, other: Line) -> Bool {
  not are_apart(@from.x, @to.x, other.from.x, other.to.x)
    and not are_apart(@from.y, @to.y, other.from.y, other.to.y)
    and not @has_to_one_side(other)
    and not other.has_to_one_side(self)
}

// The side of the line that all of an area is on, as 1 or -1. It's 0 if there's no such side.
fn Line.side_of_area(self, area: Bounds) -> Int {
  claim every place: Point {
    if area.holds(place) and result != 0 { @side_of(place) * result > 0 }
  }

  (across, down) = (@to.x - @from.x, @to.y - @from.y)

  // Both of these are doubled, which keeps them whole.
  middle =
    across * (area.top + area.bottom - 2 * @from.y) - down * (area.left + area.right - 2 * @from.x)
  spread = across.abs() * (area.bottom - area.top) + down.abs() * (area.right - area.left)
  if middle > spread { 1 } else if middle < -spread { -1 } else { 0 }
}

// This is `meets` for all the lines from an eye to an area at once. If it's false, none meets it.
pub fn Line.may_hide(self, eye: Point, area: Bounds) -> Bool {
  claim every place: Point {
    if area.holds(place) and @meets(Line { from: eye, to: place }) { result }
  }

  if are_apart(@from.x, @to.x, min(eye.x, area.left), max(eye.x, area.right)) { return false }
  if are_apart(@from.y, @to.y, min(eye.y, area.top), max(eye.y, area.bottom)) { return false }
  if @side_of(eye) * @side_of_area(area) > 0 { return false }
  (first, second) = (Line { from: eye, to: @from }, Line { from: eye, to: @to })
  first.side_of_area(area) * second.side_of_area(area) <= 0
}

// The shortest offset from the line to a place, in meters.
pub fn Line.offset_to(self, place: Point) -> Vector {
  (span, offset) = (@from.to(@to), @from.to(place))
  along = offset.dot(span) / max(span.length_squared(), 1e-9)
  offset - span * along.clamp(0.0, 1.0)
}

// Whether the place that's `a / whole` of the way along the first line is also `b / whole` of the
// way along the second.
spec fn share_a_place(first: Line, second: Line, a: Int, b: Int, whole: Int) -> Bool {
  whole > 0
    and 0 <= a <= whole
    and 0 <= b <= whole
    and first.from.x * (whole - a) + first.to.x * a == second.from.x * (whole - b) + second.to.x * b
    and first.from.y * (whole - a) + first.to.y * a == second.from.y * (whole - b) + second.to.y * b
}

// `meets` misses no crossing, even one that falls between whole millimeters.
pub proof fn lines_that_share_a_place_meet(first: Line, second: Line, a: Int, b: Int, whole: Int) {
  require share_a_place(first, second, a, b, whole)
  claim first.meets(second)

  // The shared place is within the first line's bounds.
  mean_is_between(first.from.x, first.to.x, a, whole)
  mean_is_between(first.from.y, first.to.y, a, whole)

  // It's within the second's too, so their bounds overlap.
  mean_is_between(second.from.x, second.to.x, b, whole)
  mean_is_between(second.from.y, second.to.y, b, whole)

  // Nor can either line lie wholly to one side of the other.
  is_not_to_one_side(first, second, a, b, whole)
  is_not_to_one_side(second, first, b, a, whole)
}

proof fn mean_is_between(from: Int, to: Int, part: Int, whole: Int) {
  require 0 <= part <= whole
  claim min(from, to) * whole <= from * (whole - part) + to * part <= max(from, to) * whole
}

proof fn is_not_to_one_side(first: Line, second: Line, a: Int, b: Int, whole: Int) {
  require share_a_place(first, second, a, b, whole)
  claim not first.has_to_one_side(second)

  // The shared place is on neither side, and it's a weighted mean of the second line's ends.
  prove first.side_of(second.from) * (whole - b) + first.side_of(second.to) * b == 0
}

// Where two lines that meet do so, as the `a`, `b` and `whole` of `share_a_place`.
spec fn meeting_of(first: Line, second: Line) -> (Int, Int, Int) {
  (near, far) = (first.side_of(second.from), first.side_of(second.to))
  if near != far {
    return (second.side_of(first.from).abs(), near.abs(), (near - far).abs())
  }

  // Otherwise they're in line with each other, so one has an end of the other.
  if first.bounds().holds(second.from) {
    (part, whole) = first.way_along(second.from)
    return (part, 0, whole)
  }

  if first.bounds().holds(second.to) {
    (part, whole) = first.way_along(second.to)
    return (part, whole, whole)
  }

  (part, whole) = second.way_along(first.from)
  (0, part, whole)
}

// How far along the line one of its own places is, as a fraction.
spec fn Line.way_along(self, place: Point) -> (Int, Int) {
  if @from.x != @to.x { return ((place.x - @from.x).abs(), (@to.x - @from.x).abs()) }
  ((place.y - @from.y).abs(), max((@to.y - @from.y).abs(), 1))
}

// Nor does `meets` find a crossing where there's none.
pub proof fn lines_that_meet_share_a_place(first: Line, second: Line) {
  require first.meets(second)

  spec meeting = meeting_of(first, second)
  claim share_a_place(first, second, meeting.0, meeting.1, meeting.2)

  (near, far) = (first.side_of(second.from), first.side_of(second.to))
  (start, end) = (second.side_of(first.from), second.side_of(first.to))

  // Lines that cross cut each other in the ratio of their ends' distances from the other line.
  if near < far {
    prove share_a_place(first, second, start, -near, far - near)
  } else if near > far {
    prove share_a_place(first, second, -start, near, near - far)
  } else if first.bounds().holds(second.from) {
    // They're in line, and the second begins on the first.
    lies_along(first, second.from)
  } else if first.bounds().holds(second.to) {
    // Or it ends there.
    lies_along(first, second.to)
  } else {
    // Or it covers all of the first.
    one_holds_an_end(first, second)
    lies_along(second, first.from)
  }
}

proof fn lies_along(line: Line, place: Point) {
  require line.side_of(place) == 0 and line.bounds().holds(place)

  spec way = line.way_along(place)
  claim share_a_place(line, Line { from: place, to: place }, way.0, 0, way.1)
}

proof fn one_holds_an_end(first: Line, second: Line) {
  require first.side_of(second.from) == 0 and first.side_of(second.to) == 0
  require first.bounds().overlaps(second.bounds())
  claim first.bounds().holds(second.from)
    or first.bounds().holds(second.to)
    or second.bounds().holds(first.from)

  keeps_pace(first, second.from)
  keeps_pace(first, second.to)
}

// On a slanting line, a place that's beyond an end across the moor is also beyond it down the moor.
proof fn keeps_pace(line: Line, place: Point) {
  require line.side_of(place) == 0

  spec slant = sign(line.to.x - line.from.x) * sign(line.to.y - line.from.y)
  claim if slant != 0 {
    sign(place.y - line.from.y) == slant * sign(place.x - line.from.x)
  }

  claim if slant != 0 {
    sign(place.y - line.to.y) == slant * sign(place.x - line.to.x)
  }
}

spec fn sign(number: Int) -> Int {
  if number > 0 { 1 } else if number < 0 { -1 } else { 0 }
}
