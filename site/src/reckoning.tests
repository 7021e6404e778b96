import test_tabs { BrowserTab, becomes_true, css, role, wait }
import vectors { vec2 }
import ./looking { brightness, color_of, open_moor, open_undrawn_moor, send_dog, twin_day }
import ./rules/point { Vector }
import ./rules/shepherding

with test_tabs

test "the day stands still for the count, and a new one starts at sunrise" {
  set_time_limit(20m)
  tab = open_moor()
  wait(2s)
  tab.click("Pause")
  wait(3s)
  expect tab.is_visible("The count so far")
  expect tab.is_visible("By 7:02 am, you had penned 0 of the 2,500 sheep.")
  tab.click("Start a new day")
  wait(1600ms)
  expect tab.count(role(:dialog)) == 0
  expect tab.texts(role(:timer)) == ["Day 2, 7:01 am"]
}

test "the count is taken at sunset, and the work can go on by moonlight" {
  set_time_limit(20m)
  tab = open_moor("/?hour=18&ewes=4")
  wait(59s)
  expect tab.count(role(:dialog)) == 0
  wait(3s)
  expect tab.is_visible("The sun has set")
  expect tab.is_visible("By 7:00 pm, you had penned 0 of the 25 sheep.")
  tab.click("Work on by moonlight")
  wait(2s)
  expect tab.count(role(:dialog)) == 0
  expect tab.texts(role(:timer)) == ["Day 1, 7:02 pm"]
}

test "a moonlit pen is blue and dim, but not black" {
  set_time_limit(20m)
  turf = color_of(open_moor("/?hour=22"), Farm.purple.pen)
  expect 25 < brightness(turf) < 70 and turf.b > turf.r
}

test "each full pen is announced, and the last one ends the gather" {
  set_time_limit(20m)
  tab = open_moor("/?ewes=1")
  var twin = twin_day(1)
  for farm in Farm.all {
    way = shepherding.ways_to_pen(twin, farm)
    while shepherding.next_goal(twin, farm, way) is some(goal) {
      send_dog(tab, goal)
      wait(400ms)
      for _ in 0..8 { twin.step(goal) }
    }

    expect tab.has_text(css(".toasts"), "All of {farm.title}'s sheep are in.")
  }

  expect tab.is_visible("The moor is clear")
  expect tab.has_text(role(:dialog), "you had penned 10 of the 10 sheep.")
}

// Moves the mouse to a pixel of the window, whatever is there.
fn point_to(tab: BrowserTab, pixel: Vector) { tab.point_at(css("main"), pixel.x, pixel.y) }

fn click_at(tab: BrowserTab, pixel: Vector) {
  point_to(tab, pixel)
  tab.pointer_down()
  tab.pointer_up()
}

// Returns just as the count opens.
fn open_at_sunset() -> BrowserTab {
  tab = open_undrawn_moor("/?hour=18&ewes=4")
  wait(59s)
  expect becomes_true(3s, () => tab.is_visible("The sun has set"))
  tab
}

test "clicks that were meant as barks leave the count open at sunset, and the day as it was" {
  set_time_limit(20m)
  tab = open_at_sunset()
  wait(500ms)
  for button in ["Start a new day", "Work on by moonlight"] {
    tab.click(button)
    expect tab.texts(css("dialog h2")) == ["The sun has set"]
  }

  wait(2s)
  click_at(tab, vec2(100.0, 100.0))
  expect tab.texts(css("dialog h2")) == ["The sun has set"]
  expect tab.texts(role(:timer)) == ["Day 1, 7:00 pm"]
  tab.click("Work on by moonlight")
  expect tab.count(css("dialog")) == 0
}
