// Finding a place of the moor on the canvas, and telling what's drawn there. None of this asks the
// page's camera, since that's among the things being tested.
import test_tabs { BrowserTab, TestColor, css }
import vectors { vec2 }
import ../rules/farms { Farm }
import ../rules/point { Point, Vector }
import ./boxes { middle_of }

// Where a place should be on a canvas that shows the whole moor.
pub fn pixel_of(tab: BrowserTab, place: Point) -> Vector {
  box = tab.bounding_box(css("canvas"))
  scale = min(box.width / 400.0, box.height / 224.0)
  vec2(box.width, box.height) / 2.0 + (place.meters() - vec2(200.0, 112.0)) * scale
}

// `corner` is the pixel of the moor's north west corner.
pub data View { corner: Vector, pixels_per_meter: F64 }

pub fn View.pixel_at(self, place: Point) -> Vector { @corner + place.meters() * @pixels_per_meter }

// The hills' names are fixed to the ground, 7 m north of their summits. So they tell where the view
// is and how close.
pub fn view_of(tab: BrowserTab) -> View {
  (first, second) = (Farm.red, Farm.green)
  origin = middle_of(tab.bounding_box(css(".place-name", text: first.hill)))
  span = middle_of(tab.bounding_box(css(".place-name", text: second.hill))) - origin
  pixels_per_meter = span.x / first.summit.to(second.summit).x
  View {
    corner: origin - (first.summit.meters() + vec2(0.0, -7.0)) * pixels_per_meter,
    pixels_per_meter,
  }
}

// Where a place is drawn at any zoom.
pub fn pixel_in_view(tab: BrowserTab, place: Point) -> Vector { view_of(tab).pixel_at(place) }

pub fn color_of(tab: BrowserTab, place: Point) -> TestColor {
  box = tab.bounding_box(css("canvas"))

  // A tall window starts in a close view.
  pixel = if box.height > box.width { pixel_in_view(tab, place) } else { pixel_of(tab, place) }
  tab.color_at(css("canvas"), pixel.x, pixel.y)
}

pub fn brightness(color: TestColor) -> Int { (color.r + color.g + color.b) / 3 }

// The farm whose dye a color is, if it's stronger than any that the ground has.
pub fn dye_of(color: TestColor) -> Farm? {
  (r, g, b) = (color.r, color.g, color.b)
  if min(r, b) > g + 30 and b > 150 { return :purple }
  if min(r, g) > b + (if g > 150 { 45 } else { 120 }) { return :yellow }
  if r > max(g, b) + 45 and (g - b).abs() < 15 { return :red }
  if b > max(r, g) + 45 { return :blue }
  if g > r + 35 and g > b { :green } else { none }
}

// Nothing else is as black as Cap's back.
pub fn shows_cap(tab: BrowserTab, place: Point) -> Bool { brightness(color_of(tab, place)) < 42 }

// Bracken and the trees are browner than Tweed's back, and duller.
pub fn shows_tweed(tab: BrowserTab, place: Point) -> Bool {
  color = color_of(tab, place)
  color.r > 160 and color.r > color.g + 45 and color.g > color.b + 25
}
