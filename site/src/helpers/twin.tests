// A twin is a Day that a test plays in step with the page's, to say what the page should show.
import test_tabs { BrowserTab, wait }
import ../rules/brace { Name }
import ../rules/dawn { EweCount, ewes_per_farm }
import ../rules/day { Day, Hour, sunrise }
import ../rules/farms { Farm }
import ../rules/pace { ticks_per_second }
import ../rules/point { Point }
import ../rules/shepherding { cap_to }
import ./tabs { draw_frame }
import ./working { send_dog }

// The day that a page has when `open_moor` returns, 600 ms in.
pub fn twin_day(ewes_each: EweCount = ewes_per_farm, from_hour: Hour = sunrise) -> Day {
  var twin = Day(1, from_hour: from_hour, ewes_each: ewes_each)
  for _ in 0..12 { twin.step(cap_to(Name.cap.start)) }
  twin
}

// Sends Cap to a place for some seconds, on the page and in its twin, and then draws the page.
pub fn send_cap_with_twin(tab: BrowserTab, edit twin: Day, goal: Point, seconds: u8) {
  send_dog(tab, goal)
  wait(1s * Int(seconds) - 200ms)
  draw_frame(tab)
  for _ in 0..Int(seconds) * ticks_per_second { twin.step(cap_to(goal)) }
}

// The scripted player gives an order this often, which is every eight ticks.
pub const order_time = 400ms

// Pens all of a farm's sheep, on the page and in its twin. If that clears the moor, the page is
// left one `order_time` short of it, so that a test can get ready for the count.
pub fn pen_farm(tab: BrowserTab, edit twin: Day, farm: Farm) {
  way = shepherding.ways_to_pen(twin, farm)
  while shepherding.next_goal(twin, farm, way) is some(goal) {
    send_dog(tab, goal)
    for _ in 0..8 { twin.step(cap_to(goal)) }
    if twin.phase() != :gathered { wait(order_time) }
  }
}

// Call this as a page opens at ?ewes=1. Its moor is then clear after one more `order_time`.
pub fn all_but_clear_moor(tab: BrowserTab) {
  var twin = twin_day(1)
  for farm in Farm.all { pen_farm(tab, edit twin, farm) }
}
