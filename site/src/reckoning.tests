import test_tabs { BrowserTab, becomes_true, css, open_tab, role, wait }
import vectors { vec2 }
import ./helpers/boxes { encloses, middle_of }
import ./helpers/pixels { brightness, color_of }
import ./helpers/tabs { open_moor, open_undrawn_moor, open_without_gpu }
import ./helpers/twin { all_but_clear_moor, order_time, pen_farm, twin_day }
import ./helpers/working { send_dog }
import ./rules/point { Vector, at }

with test_tabs

test "the day stands still for the count, and a new one starts at sunrise" {
  set_time_limit(20m)
  tab = open_moor()
  wait(2s)
  tab.click("Pause")
  wait(3s)
  expect tab.is_visible("The count so far")
  expect tab.is_visible("By 7:02 am, you had penned 0 of the 2,500 sheep.")
  tab.click("Start a new day")
  tab.click("Start again")
  wait(1600ms)
  expect tab.count(role(:dialog)) == 0
  expect tab.texts(role(:timer)) == ["Day 2, 7:01 am"]
}

test "the count is taken at sunset, and the work can go on by moonlight" {
  set_time_limit(20m)
  tab = open_moor("/?hour=18&ewes=4")
  wait(59s)
  expect tab.count(role(:dialog)) == 0
  wait(3s)
  expect tab.is_visible("The sun has set")
  expect tab.is_visible("By 7:00 pm, you had penned 0 of the 25 sheep.")
  tab.click("Work on by moonlight")
  wait(2s)
  expect tab.count(role(:dialog)) == 0
  expect tab.texts(role(:timer)) == ["Day 1, 7:02 pm"]
}

test "the morning after is daytime again, on the same day, and its sunset opens nothing" {
  set_time_limit(30m)
  tab = open_undrawn_moor("/?hour=23&ewes=1", width: 320, height: 290)
  for (seconds, time, title, back) in [
    (479, "6:59 am", "The sun has set", "Work on by moonlight"),
    (1, "7:00 am", "The count so far", "Carry on"),
    (120, "9:00 am", "The count so far", "Carry on"),
    (599, "6:59 pm", "The count so far", "Carry on"),
    (1, "7:00 pm", "The sun has set", "Work on by moonlight"),
  ] {
    wait(1s * seconds)
    expect tab.count(css("dialog")) == 0 and tab.texts(role(:timer)) == ["Day 1, {time}"]
    tab.press("p")
    expect tab.texts(css("dialog h2")) == [title]
    tab.press_in(back, "enter")
  }
}

test "a moonlit pen is blue and dim, but not black" {
  set_time_limit(20m)
  turf = color_of(open_moor("/?hour=22"), Farm.purple.pen)
  expect 25 < brightness(turf) < 70 and turf.b > turf.r
}

test "each full pen is announced, and the last one ends the gather" {
  set_time_limit(20m)
  tab = open_moor("/?ewes=1")
  var twin = twin_day(1)
  for farm in Farm.all {
    pen_farm(tab, edit twin, farm)
    if twin.phase() == :gathered { wait(order_time) }
    expect tab.has_text(css(".toasts"), "All of {farm.title}'s sheep are in.")

    // The dog can still be sent to the ground under the news.
    if twin.phase() == :gathering {
      for pixel in tab.bounding_boxes(css(".toast")).map(middle_of) {
        tab.point_at(css("canvas"), pixel.x, pixel.y)
      }
    }
  }

  expect tab.is_visible("The moor is clear")
  expect tab.has_text(role(:dialog), "you had penned 10 of the 10 sheep.")
}

type Device = mouse | finger

// Presses on a pixel of the window, whatever is there. An open dialog covers all of it.
fn press_at(tab: BrowserTab, pixel: Vector, device: Device) {
  cover = [css("dialog.confirm"), css("dialog")].first_where(target => tab.is_visible(target))
    else css("main")
  box = tab.bounding_box(cover)
  (x, y) = (pixel.x - box.x, pixel.y - box.y)
  match device {
    :mouse => {
      tab.point_at(cover, x, y)
      tab.pointer_down()
    }
    :finger => tab.finger_down(cover, x, y)
  }
}

fn let_go(tab: BrowserTab, device: Device) {
  match device {
    :mouse => tab.pointer_up()
    :finger => tab.finger_up()
  }
}

fn click_at(tab: BrowserTab, pixel: Vector, device: Device = :mouse) {
  press_at(tab, pixel, device)
  let_go(tab, device)
}

// Returns just as the count opens.
fn open_at_sunset() -> BrowserTab {
  tab = open_undrawn_moor("/?hour=18&ewes=4")
  wait(59s)
  expect becomes_true(3s, () => tab.is_visible("The sun has set"))
  tab
}

test "clicks that were meant as barks leave the count open at sunset, and the day as it was" {
  set_time_limit(20m)
  tab = open_at_sunset()
  wait(500ms)
  for button in ["Start a new day", "Work on by moonlight"] {
    tab.click(button)
    expect tab.texts(css("dialog h2")) == ["The sun has set"]
  }

  wait(2s)
  click_at(tab, vec2(100.0, 100.0))
  expect tab.texts(css("dialog h2")) == ["The sun has set"]
  expect tab.texts(role(:timer)) == ["Day 1, 7:00 pm"]
  tab.click("Work on by moonlight")
  expect tab.count(css("dialog")) == 0
}

test "no press that begins before the count has been open for a second does anything to it" {
  set_time_limit(20m)
  device = each(Device.all)
  tab = open_undrawn_moor("/?hour=18&ewes=1")

  // This one is under way as the sun sets, and is over "Start a new day" once that has appeared.
  under_way = vec2(720.0, 195.0)
  wait(59300ms)
  press_at(tab, under_way, device)
  expect tab.count(css("dialog")) == 0
  wait(100ms)
  expect tab.is_visible("The sun has set")
  shown = tab.screen()
  let_go(tab, device)
  expect tab.screen() == shown

  controls = tab.bounding_boxes(css("dialog :is(.row button, summary)")).map(middle_of)
  expect controls.size == 3 and (controls[1] - under_way).length() < 15.0
  for pause in [0ms, 500ms, 499ms] {
    wait(pause)
    for pixel in controls + [vec2(100.0, 100.0), vec2(500.0, 200.0)] {
      click_at(tab, pixel, device)
      expect tab.screen() == shown and tab.is_focused("Work on by moonlight")
    }
  }

  // What matters is when a press began, and not when it ended.
  press_at(tab, controls[0], device)
  wait(1ms)
  let_go(tab, device)
  expect tab.screen() == shown
  click_at(tab, controls[0], device)
  expect tab.count(css("dialog")) == 0
}

test "the keyboard never waits, and a count that was asked for doesn't either" {
  set_time_limit(20m)
  tab = open_at_sunset()
  tab.press_in("Start a new day", "enter")
  expect tab.is_focused("Keep this day")
  tab.press("enter")
  expect tab.texts(css("dialog h2")) == ["The sun has set"]
  match each("enter", "escape") {
    "enter" => tab.press_in("Work on by moonlight", "enter")
    else => tab.press("escape")
  }

  expect tab.count(css("dialog")) == 0
  for pixel in [vec2(300.0, 195.0), vec2(100.0, 100.0)] {
    tab.click("Pause")
    expect tab.is_visible("The sun has set")
    click_at(tab, pixel)
    expect tab.count(css("dialog")) == 0
  }

  tab.press("p")
  tab.press_in("Start a new day", "enter")
  tab.press_in("Start again", "enter")
  expect tab.texts(role(:timer)) == ["Day 2, 6:00 pm"]
}

test "a press that's held while the last sheep is penned asks nothing when it's let go" {
  set_time_limit(20m)
  tab = open_undrawn_moor("/?ewes=1")
  all_but_clear_moor(tab)
  tab.pointer_down()
  wait(order_time)
  expect tab.is_visible("The moor is clear")
  wait(2s)
  tab.point_at("Start a new day", 20.0, 10.0)
  tab.pointer_up()
  expect tab.texts(css("dialog h2")) == ["The moor is clear"]

  // It opened by itself, so a click outside does nothing.
  click_at(tab, vec2(100.0, 100.0))
  tab.click("Look at the tracks")
  expect tab.count(css("dialog")) == 0
}

test "a new day is asked about first, and this one stands still until that's agreed" {
  set_time_limit(20m)
  tab = open_undrawn_moor("/?ewes=40")
  send_dog(tab, at(110.0, 150.0))
  wait(29600ms)
  tab.click("Pause")
  figures = tab.texts(css("tbody tr"))
  expect not tab.has_text(css(".reckoning"), "penned 0 of")
  tab.double_click("Start a new day")
  expect tab.is_visible("This day's count and tracks will be lost.")
  expect tab.is_focused("Keep this day")
  wait(5s)
  tab.press("escape")
  expect tab.texts(css("dialog h2")) == ["The count so far"]
  tab.click("Start a new day")
  tab.click("Keep this day")
  expect tab.texts(css("dialog h2")) == ["The count so far"]
  expect tab.texts(role(:timer)) == ["Day 1, 7:30 am"] and tab.texts(css("tbody tr")) == figures

  tab.click("Start a new day")
  tab.click("Start again")
  expect tab.count(css("dialog")) == 0 and tab.texts(role(:timer)) == ["Day 2, 7:00 am"]
  expect tab.texts(css(".rest")) == List.filled(5, "50 on the hill")
}

type Occasion = pause | sunset | clear_moor

// Leaves the count just as it has opened, in a window of this size.
fn open_count(occasion: Occasion, device: Device, width: Int, height: Int) -> BrowserTab {
  address = if occasion == :sunset { "/?hour=18&ewes=1" } else { "/?ewes=1" }
  tab = open_undrawn_moor(address, has_touch: device == :finger)
  match occasion {
    :pause => {}
    :sunset => wait(59s)
    :clear_moor => all_but_clear_moor(tab)
  }

  tab.resize(width, height)
  if occasion == :pause { tab.press("p") }
  wait(1s)
  expect tab.is_visible(heading(Phase.all[Int(occasion)]))
  tab
}

// A browser gives a tap to a button that's within this many pixels of it.
const finger_reach = 16.0

// Scrolling the count can bring the button that asks to any height, so only the room between the
// two from side to side keeps them apart.
test "no one place is within a finger's reach of both asking and agreeing, however it's scrolled" {
  set_time_limit(20m)
  tab = open_count(each(Occasion.all), each(Device.all), 320, 290)
  tab.press_in("Start a new day", "enter")
  both = css(".new-day, .confirm .danger")
  expect tab.texts(both) == ["Start a new day", "Start again"]
  for width in [320, 390, 430, 480, 568, 1000] {
    for height in [290, 412, 454, 760] {
      tab.resize(width, height)
      [ask, agree] = tab.bounding_boxes(both) else panic("one of them is hidden")
      expect max(ask.x - agree.x - agree.width, agree.x - ask.x - ask.width) > 2.0 * finger_reach
    }
  }
}

test "a double click or tap only asks, though it ends on an answer" {
  set_time_limit(20m)
  tab = open_tab("/?ewes=1")
  tab.resize(300, 250)
  tab.press("p")
  ask = tab.bounding_box("Start a new day")
  tab.press_in("Start a new day", "enter")
  keep = tab.bounding_box("Keep this day")
  expect ask.overlaps(keep)
  pixel = vec2(max(ask.x, keep.x), max(ask.y, keep.y)) + 3.0
  for key in ["escape", "escape", "p"] { tab.press(key) }
  if each(none, some(100ms), some(450ms)) is some(pause) {
    click_at(tab, pixel, :finger)
    wait(pause)
    click_at(tab, pixel, :finger)
  } else {
    tab.point_at("Start a new day", pixel.x - ask.x, pixel.y - ask.y)
    tab.double_click("Start a new day")
  }

  expect tab.is_focused("Keep this day") and tab.texts(role(:timer)) == ["Day 1, 7:00 am"]
}

test "tapping to bark through sunset keeps the day, and a player who means it can start another" {
  set_time_limit(20m)
  (width, height, pixel, pause) = each(
    (480, 290, vec2(349.0, 150.0), 700ms),
    (568, 290, vec2(371.0, 150.0), 700ms),
    (430, 412, vec2(327.0, 263.0), 700ms),
    (320, 454, vec2(177.0, 313.0), 250ms),
  )
  tab = open_undrawn_moor("/?hour=18&ewes=4", width, height, has_touch: true)
  wait(56500ms)
  for _ in 0..10_000 / pause.ms() {
    click_at(tab, pixel, :finger)
    wait(pause)
  }

  expect tab.has_text(role(:timer), "Day 1, 7:0")

  // The taps may have left the question open, or the count, or neither.
  while tab.is_visible(css("dialog")) { tab.press("escape") }
  tab.press("p")
  shown = tab.texts(css(".reckoning"))
  for answer in ["Keep this day", "Start again"] {
    expect tab.texts(css("dialog")) == shown
    for button in ["Start a new day", answer] {
      wait(1s)
      tab.tap(button)
    }
  }

  expect tab.texts(role(:timer)) == ["Day 2, 6:00 pm"]
}

fn is_cut_off(tab: BrowserTab) -> Bool {
  tab.overflows_horizontally(css(".reckoning, .reckoning :is(.data-table, th, td, button)"))
}

// Call this as the count opens. It's left closed.
fn expect_readable_count(tab: BrowserTab, back: Str) {
  frame = tab.bounding_box(css(".reckoning"))
  top = tab.bounding_boxes(css(".reckoning :is(h2, .stack > p)")) + [tab.bounding_box(back)]
  expect top.size == 3 and top.all(part => encloses(frame, part)) and tab.is_focused(back)
  if tab.is_visible(css(".toast")) {
    expect tab.bounding_boxes(css(".toast")).all(toast => not top.any(part => part.overlaps(toast)))
  }

  expect tab.count(css("th")) == 5 and not is_cut_off(tab)

  tab.scroll_by(css(".reckoning h2"), 0.0, 2000.0)
  expect encloses(frame, tab.bounding_box(css("summary")))
  tab.press("enter")
  expect tab.count(css("dialog")) == 0
}

test "on a phone the count shows all five columns, and opens at its top" {
  set_time_limit(5m)
  tab = open_without_gpu(has_touch: true)
  for (width, height) in [(320, 568), (760, 390), (320, 290)] {
    tab.resize(width, height)
    tab.press("p")
    expect tab.texts(css("tr > :last-child")) == ["In all", "500", "500", "500", "500", "500"]
    expect_readable_count(tab, "Carry on")
  }
}

test "in any window, the count opens at its top and nothing in it is cut off" {
  set_time_limit(10m)
  tab = open_without_gpu("/?hour=22", has_touch: each(false, true))
  for width in [320, 340, 360, 390, 430, 568, 760, 1280] {
    for height in [290, 390, 568, 800] {
      tab.resize(width, height)
      tab.press("p")
      expect_readable_count(tab, "Work on by moonlight")
    }

    tab.press("p")
    tab.press_in("Keys", "enter")
    expect tab.is_visible(css(".shortcuts")) and not is_cut_off(tab)
    tab.press("escape")
  }
}

test "the count that opens by itself can be read too, with no news over its top" {
  set_time_limit(20m)
  (occasion, back) =
    each((Occasion.sunset, "Work on by moonlight"), (Occasion.clear_moor, "Look at the tracks"))
  (width, height) = each((320, 290), (760, 390))
  expect_readable_count(open_count(occasion, :finger, width, height), back)
}
