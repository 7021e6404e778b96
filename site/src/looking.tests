// Helpers for the tests that open the page with a GPU and look at its picture.
import test_tabs { BrowserTab, TestColor, css, open_blank_tab, wait }
import vectors { vec2 }
import ./rules/dawn { EweCount, ewes_per_farm }
import ./rules/brace { Name }
import ./rules/day { Day, Hour, sunrise }
import ./rules/farms { Farm }
import ./rules/pace { ticks_per_second }
import ./rules/point { Point, Vector }
import ./rules/shepherding { cap_to }

// A GPU that's drawn in software is slow, so the page has few frames, and draws only for `look`.
fn slow_tab(width: Int, height: Int) -> BrowserTab {
  tab = open_blank_tab()
  tab.add_gpu()
  tab.resize(width, height)
  tab.set_frame_rate(5)
  tab
}

pub fn open_moor(address: Str = "/", width: Int = 1000, height: Int = 624) -> BrowserTab {
  tab = slow_tab(width, height)
  tab.visit(address)
  wait(400ms)
  look(tab)
  tab
}

// This is much quicker, but it skips what's drawn at the start, so a test mustn't `look` at it.
pub fn open_undrawn_moor(
  address: Str = "/",
  width: Int = 1000,
  height: Int = 624,
  has_touch: Bool = false,
) -> BrowserTab {
  tab = slow_tab(width, height)
  if has_touch { tab.add_touch_screen() }
  tab.set_gpu_drawing(false)
  tab.visit(address)
  wait(600ms)
  tab
}

pub fn look(tab: BrowserTab) {
  tab.set_gpu_drawing(true)
  wait(200ms)
  tab.set_gpu_drawing(false)
}

// Where a place should be on a canvas that shows the whole moor.
pub fn pixel_of(tab: BrowserTab, place: Point) -> Vector {
  box = tab.bounding_box(css("canvas"))
  scale = min(box.width / 400.0, box.height / 224.0)
  vec2(box.width, box.height) / 2.0 + (place.meters() - vec2(200.0, 112.0)) * scale
}

pub fn color_of(tab: BrowserTab, place: Point) -> TestColor {
  box = tab.bounding_box(css("canvas"))

  // A tall window starts in a close view.
  pixel = if box.height > box.width { pixel_in_view(tab, place) } else { pixel_of(tab, place) }
  tab.color_at(css("canvas"), pixel.x, pixel.y)
}

pub fn brightness(color: TestColor) -> Int { (color.r + color.g + color.b) / 3 }

// The farm whose dye a color is, if it's stronger than any that the ground has.
pub fn dye_of(color: TestColor) -> Farm? {
  (r, g, b) = (color.r, color.g, color.b)
  if min(r, b) > g + 30 and b > 150 { return :purple }
  if min(r, g) > b + (if g > 150 { 45 } else { 120 }) { return :yellow }
  if r > max(g, b) + 45 and (g - b).abs() < 15 { return :red }
  if b > max(r, g) + 45 { return :blue }
  if g > r + 35 and g > b { :green } else { none }
}

// Where a place is drawn at any zoom, going by the hills' names, which are fixed to the ground.
pub fn pixel_in_view(tab: BrowserTab, place: Point) -> Vector {
  (first, second) = (Farm.red, Farm.green)
  origin = middle_of(tab, css(".place-name", text: first.hill))
  span = middle_of(tab, css(".place-name", text: second.hill)) - origin
  origin + (first.summit.to(place) + vec2(0.0, 7.0)) * (span.x / first.summit.to(second.summit).x)
}

pub fn middle_of(tab: BrowserTab, target: Str) -> Vector {
  box = tab.bounding_box(target)
  vec2(box.x + box.width / 2.0, box.y + box.height / 2.0)
}

pub fn send_dog(tab: BrowserTab, place: Point) {
  pixel = pixel_of(tab, place)
  tab.point_at(css("canvas"), pixel.x, pixel.y)
}

// Nothing else is as black as Cap's back.
pub fn shows_dog(tab: BrowserTab, place: Point) -> Bool { brightness(color_of(tab, place)) < 42 }

// Bracken and the trees are browner than Tweed's back, and duller.
pub fn shows_tweed(tab: BrowserTab, place: Point) -> Bool {
  color = color_of(tab, place)
  color.r > 160 and color.r > color.g + 45 and color.g > color.b + 25
}

// The same day that a page has when `open_moor` returns, 600 ms in. A test plays the two in step,
// so that this one can say what the page should show.
pub fn twin_day(ewes_each: EweCount = ewes_per_farm, from_hour: Hour = sunrise) -> Day {
  var twin = Day(1, from_hour: from_hour, ewes_each: ewes_each)
  for _ in 0..12 { twin.step(cap_to(Name.cap.start)) }
  twin
}

// Sends both dogs to a place for some seconds, and then draws the page.
pub fn play_both(tab: BrowserTab, edit twin: Day, goal: Point, seconds: u8) {
  send_dog(tab, goal)
  wait(1s * Int(seconds) - 200ms)
  look(tab)
  for _ in 0..Int(seconds) * ticks_per_second { twin.step(cap_to(goal)) }
}
