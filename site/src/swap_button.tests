import test_tabs { BrowserTab, css, open_tab, role, wait }
import ./helpers/tabs { open_without_gpu }

with test_tabs

fn offers(tab: BrowserTab, name: Str) -> Bool { tab.texts(css(".swap")) == ["Work {name}"] }

test "S, a right click and the button each swap once, and the button names the other dog" {
  tab = open_tab("/?ewes=1")
  expect offers(tab, "Tweed")
  tab.key_down("s")
  tab.key_repeat("s")
  tab.key_up("s")
  expect offers(tab, "Cap")
  tab.right_click(css("canvas"))
  expect offers(tab, "Tweed")
  tab.click("Work Tweed")
  expect offers(tab, "Cap")
  tab.press_in("Work Cap", "enter")
  expect offers(tab, "Tweed")
}

test "a tap on the button swaps once, even while another finger rests on the moor" {
  tab = open_without_gpu("/?ewes=1", has_touch: true)
  tab.tap("Work Tweed")
  wait(1s)
  expect offers(tab, "Cap")

  tab.finger_down(css("canvas"), 100.0, 300.0)
  wait(5s)
  expect offers(tab, "Cap")
  for (held, name) in [(2s, "Cap"), (80ms, "Tweed")] {
    tab.finger_down(css(".swap"), 10.0, 10.0, finger: 2)
    wait(held)
    tab.finger_up(finger: 2)
    expect offers(tab, name)
  }

  tab.finger_up()
  tab.press_in("Work Tweed", "enter")
  expect offers(tab, "Cap")
}

fn open_phone() -> BrowserTab {
  open_without_gpu("/?hour=12&ewes=2", 390, 760, has_touch: true)
}

type Outcome = nothing | swap | pause

// A finger lands on a pixel of the window, slides down by some more, and lifts after 60 ms.
fn outcome_of_tap(tab: BrowserTab, x: F64, y: F64, slide: F64 = 0.0) -> Outcome {
  before = tab.texts(css(".swap"))
  tab.finger_down(css("main"), x, y)
  if slide != 0.0 { tab.finger_move(css("main"), x, y + slide) }
  wait(60ms)
  tab.finger_up()
  wait(1s)
  has_swapped = tab.texts(css(".swap")) != before
  if tab.count(css("dialog")) == 0 {
    return if has_swapped { :swap } else { :nothing }
  }

  expect not has_swapped
  tab.press("escape")
  :pause
}

// A test's finger is a point, which the browser gives to a button from 10 pixels away at most.
test "a tap at the button's edge swaps once, and one under Pause only opens the count" {
  set_time_limit(5m)
  tab = open_phone()
  for (x, y) in [(270.0, 721.0), (270.0, 726.0), (222.0, 693.0), (319.0, 693.0), (271.0, 695.0)] {
    expect outcome_of_tap(tab, x, y) == :swap
  }

  expect outcome_of_tap(tab, 350.0, 721.0) == :pause
  tab.finger_down(css(".swap"), 40.0, 20.0)
  wait(2s)
  tab.finger_up()
  expect offers(tab, "Cap")
}

// The two buttons are side by side and of one height, and Pause leaves its taps to the browser.
test "the button takes each tap that Pause does, and no finger that lands or slides well off it" {
  set_time_limit(10m)
  tab = open_phone()
  (swap, pause) = (tab.bounding_box("Work Tweed"), tab.bounding_box("Pause"))
  var taken = 0
  for (edge, outward) in [(swap.y, -1.0), (swap.y + swap.height, 1.0)] {
    for beyond in [-3.0, 1.0, 5.0, 9.0, 20.0] {
      for slip in [0.0, 7.0, 13.0, 20.0] {
        (y, slide) = (edge + beyond * outward, slip * outward)
        outcome = outcome_of_tap(tab, swap.x + 30.0, y, slide)
        if beyond == 20.0 or slip == 20.0 { expect outcome == :nothing }
        if outcome_of_tap(tab, pause.x + 30.0, y, slide) == :pause {
          expect outcome == :swap
          taken += 1
        }
      }
    }
  }

  expect taken >= 8
}

test "nothing swaps while the count is open, and a new day begins with Cap" {
  tab = open_tab("/?ewes=1")
  for key in ["s", "p", "s"] { tab.press(key) }
  expect tab.is_visible("The count so far")
  tab.click("Keys")
  expect tab.has_text(css(".shortcuts"), "Swap dogs")
  tab.click("Carry on")
  expect offers(tab, "Cap")

  tab.press("p")
  tab.click("Start a new day")
  tab.press_in("Start again", "enter")
  expect tab.texts(role(:timer)) == ["Day 2, 7:00 am"] and offers(tab, "Tweed")
}

test "the button fits the bar at any width, and stays put when its name changes" {
  tab = open_tab("/?ewes=1&hour=12")
  for width in [240, 280, 320, 360, 390, 600, 960, 961, 1000, 1270, 1271, 1920] {
    tab.resize(width, 700)
    (bar, button) = (tab.bounding_box(css(".scoreboard")), tab.bounding_box("Work Tweed"))
    expect not tab.overflows_horizontally(css(".swap"))
    parts = tab.bounding_boxes(css(".scoreboard > *, .scoreboard hgroup > *"))
    expect parts.count(part => part.overlaps(button)) == 1
    for part in parts {
      expect part.x >= 0.0 and part.x + part.width <= F64(width)
      expect part.y >= bar.y and part.y + part.height <= 700.0
    }

    tab.press("s")
    expect tab.bounding_box("Work Cap") == button
    tab.press("s")
  }
}
