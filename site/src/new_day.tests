// The question that's asked before a new day, which no stray click or tap can answer.
import test_tabs { css, open_tab, role, wait }
import vectors { vec2 }
import ./helpers/counts { Occasion, open_count }
import ./helpers/pressing { Device, click_at }
import ./helpers/tabs { open_undrawn_moor }
import ./helpers/working { send_dog }
import ./rules/point { at }

with test_tabs

test "a new day is asked about first, and this one stands still until that's agreed" {
  set_time_limit(20m)
  tab = open_undrawn_moor("/?ewes=40")
  send_dog(tab, at(110.0, 150.0))
  wait(29600ms)
  tab.click("Pause")
  figures = tab.texts(css("tbody tr"))
  expect not tab.has_text(css(".reckoning"), "penned 0 of")
  tab.double_click("Start a new day")
  expect tab.is_visible("This day's count and tracks will be lost.")
  expect tab.is_focused("Keep this day")
  wait(5s)
  tab.press("escape")
  expect tab.texts(css("dialog h2")) == ["The count so far"]
  tab.click("Start a new day")
  tab.click("Keep this day")
  expect tab.texts(css("dialog h2")) == ["The count so far"]
  expect tab.texts(role(:timer)) == ["Day 1, 7:30 am"] and tab.texts(css("tbody tr")) == figures

  tab.click("Start a new day")
  tab.click("Start again")
  expect tab.count(css("dialog")) == 0 and tab.texts(role(:timer)) == ["Day 2, 7:00 am"]
  expect tab.texts(css(".rest")) == List.filled(5, "50 on the hill")
}

// A browser gives a tap to a button that's within this many pixels of it.
const finger_reach = 16.0

// Scrolling the count can bring the button that asks to any height, so only the room between the
// two from side to side keeps them apart.
test "no one place is within a finger's reach of both asking and agreeing, however it's scrolled" {
  set_time_limit(20m)
  tab = open_count(each(Occasion.all), each(Device.all), 320, 290)
  tab.press_in("Start a new day", "enter")
  both = css(".new-day, .confirm .danger")
  expect tab.texts(both) == ["Start a new day", "Start again"]
  for width in [320, 390, 430, 480, 568, 1000] {
    for height in [290, 412, 454, 760] {
      tab.resize(width, height)
      [ask, agree] = tab.bounding_boxes(both) else panic("one of them is hidden")
      expect max(ask.x - agree.x - agree.width, agree.x - ask.x - ask.width) > 2.0 * finger_reach
    }
  }
}

test "a double click or tap only asks, though it ends on an answer" {
  set_time_limit(20m)
  tab = open_tab("/?ewes=1")
  tab.resize(300, 250)
  tab.press("p")
  ask = tab.bounding_box("Start a new day")
  tab.press_in("Start a new day", "enter")
  keep = tab.bounding_box("Keep this day")
  expect ask.overlaps(keep)
  pixel = vec2(max(ask.x, keep.x), max(ask.y, keep.y)) + 3.0
  for key in ["escape", "escape", "p"] { tab.press(key) }
  if each(none, some(100ms), some(450ms)) is some(pause) {
    click_at(tab, pixel, :finger)
    wait(pause)
    click_at(tab, pixel, :finger)
  } else {
    tab.point_at("Start a new day", pixel.x - ask.x, pixel.y - ask.y)
    tab.double_click("Start a new day")
  }

  expect tab.is_focused("Keep this day") and tab.texts(role(:timer)) == ["Day 1, 7:00 am"]
}

test "tapping to bark through sunset keeps the day, and a player who means it can start another" {
  set_time_limit(20m)
  (width, height, pixel, pause) = each(
    (480, 290, vec2(349.0, 150.0), 700ms),
    (568, 290, vec2(371.0, 150.0), 700ms),
    (430, 412, vec2(327.0, 263.0), 700ms),
    (320, 454, vec2(177.0, 313.0), 250ms),
  )
  tab = open_undrawn_moor("/?hour=18&ewes=4", width, height, has_touch: true)
  wait(56500ms)
  for _ in 0..10_000 / pause.ms() {
    click_at(tab, pixel, :finger)
    wait(pause)
  }

  expect tab.has_text(role(:timer), "Day 1, 7:0")

  // The taps may have left the question open, or the count, or neither.
  while tab.is_visible(css("dialog")) { tab.press("escape") }
  tab.press("p")
  shown = tab.texts(css(".reckoning"))
  for answer in ["Keep this day", "Start again"] {
    expect tab.texts(css("dialog")) == shown
    for button in ["Start a new day", answer] {
      wait(1s)
      tab.tap(button)
    }
  }

  expect tab.texts(role(:timer)) == ["Day 2, 6:00 pm"]
}
