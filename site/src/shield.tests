// A count that opens by itself ignores the clicks and taps that were meant for the dog.
import test_tabs { BrowserTab, becomes_true, css, role, wait }
import vectors { vec2 }
import ./helpers/boxes { middle_of }
import ./helpers/pressing { Device, click_at, let_go, press_at }
import ./helpers/tabs { open_undrawn_moor }
import ./helpers/twin { all_but_clear_moor, order_time }

with test_tabs

// Returns just as the count opens.
fn open_at_sunset() -> BrowserTab {
  tab = open_undrawn_moor("/?hour=18&ewes=4")
  wait(59s)
  expect becomes_true(3s, () => tab.is_visible("The sun has set"))
  tab
}

test "clicks that were meant as barks leave the count open at sunset, and the day as it was" {
  set_time_limit(20m)
  tab = open_at_sunset()
  wait(500ms)
  for button in ["Start a new day", "Work on by moonlight"] {
    tab.click(button)
    expect tab.texts(css("dialog h2")) == ["The sun has set"]
  }

  wait(2s)
  click_at(tab, vec2(100.0, 100.0))
  expect tab.texts(css("dialog h2")) == ["The sun has set"]
  expect tab.texts(role(:timer)) == ["Day 1, 7:00 pm"]
  tab.click("Work on by moonlight")
  expect tab.count(css("dialog")) == 0
}

test "no press that begins before the count has been open for a second does anything to it" {
  set_time_limit(20m)
  device = each(Device.all)
  tab = open_undrawn_moor("/?hour=18&ewes=1")

  // This one is under way as the sun sets, and is over "Start a new day" once that has appeared.
  under_way = vec2(720.0, 195.0)
  wait(59300ms)
  press_at(tab, under_way, device)
  expect tab.count(css("dialog")) == 0
  wait(100ms)
  expect tab.is_visible("The sun has set")
  shown = tab.screen()
  let_go(tab, device)
  expect tab.screen() == shown

  controls = tab.bounding_boxes(css("dialog :is(.row button, summary)")).map(middle_of)
  expect controls.size == 3 and (controls[1] - under_way).length() < 15.0
  for pause in [0ms, 500ms, 499ms] {
    wait(pause)
    for pixel in controls + [vec2(100.0, 100.0), vec2(500.0, 200.0)] {
      click_at(tab, pixel, device)
      expect tab.screen() == shown and tab.is_focused("Work on by moonlight")
    }
  }

  // What matters is when a press began, and not when it ended.
  press_at(tab, controls[0], device)
  wait(1ms)
  let_go(tab, device)
  expect tab.screen() == shown
  click_at(tab, controls[0], device)
  expect tab.count(css("dialog")) == 0
}

test "the keyboard never waits, and a count that was asked for doesn't either" {
  set_time_limit(20m)
  tab = open_at_sunset()
  tab.press_in("Start a new day", "enter")
  expect tab.is_focused("Keep this day")
  tab.press("enter")
  expect tab.texts(css("dialog h2")) == ["The sun has set"]
  match each("enter", "escape") {
    "enter" => tab.press_in("Work on by moonlight", "enter")
    else => tab.press("escape")
  }

  expect tab.count(css("dialog")) == 0
  for pixel in [vec2(300.0, 195.0), vec2(100.0, 100.0)] {
    tab.click("Pause")
    expect tab.is_visible("The sun has set")
    click_at(tab, pixel)
    expect tab.count(css("dialog")) == 0
  }

  tab.press("p")
  tab.press_in("Start a new day", "enter")
  tab.press_in("Start again", "enter")
  expect tab.texts(role(:timer)) == ["Day 2, 6:00 pm"]
}

test "a press that's held while the last sheep is penned asks nothing when it's let go" {
  set_time_limit(20m)
  tab = open_undrawn_moor("/?ewes=1")
  all_but_clear_moor(tab)
  tab.pointer_down()
  wait(order_time)
  expect tab.is_visible("The moor is clear")
  wait(2s)
  tab.point_at("Start a new day", 20.0, 10.0)
  tab.pointer_up()
  expect tab.texts(css("dialog h2")) == ["The moor is clear"]

  // It opened by itself, so a click outside does nothing.
  click_at(tab, vec2(100.0, 100.0))
  tab.click("Look at the tracks")
  expect tab.count(css("dialog")) == 0
}
