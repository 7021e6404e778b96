import test_tabs { css, wait }
import ./helpers/pixels { brightness, pixel_in_view, pixel_of, shows_cap }
import ./helpers/tabs { draw_frame, open_moor }
import ./helpers/working { barks, send_dog }
import ./rules/brace { Name }
import ./rules/point { at }

with test_tabs

test "a pinch leaves the dog where he lies, and a finger that's alone sends him" {
  set_time_limit(20m)
  tab = open_moor("/?ewes=1")

  // This would zoom out, so the view stays as it is. One finger is slow to leave.
  tab.finger_down(css("canvas"), 200.0, 400.0)
  tab.finger_down(css("canvas"), 700.0, 200.0, finger: 2)
  tab.finger_move(css("canvas"), 600.0, 240.0, finger: 2)
  tab.finger_up(finger: 2)
  tab.finger_move(css("canvas"), 220.0, 390.0)
  wait(1s)
  tab.finger_up()
  draw_frame(tab)
  expect shows_cap(tab, Name.cap.start)

  place = at(230.0, 30.0)
  pixel = pixel_of(tab, place)
  tab.finger_down(css("canvas"), pixel.x, pixel.y)
  wait(3s)
  draw_frame(tab)
  expect shows_cap(tab, place) and not shows_cap(tab, Name.cap.start)
}

test "a click makes the dog bark, even though the mouse is moving" {
  set_time_limit(20m)
  tab = open_moor("/?ewes=1")
  send_dog(tab, at(215.0, 14.0))
  wait(5s)
  expect barks(tab, at(262.0, 14.0), () => {
    tab.pointer_down()
    send_dog(tab, at(219.0, 14.0))
    tab.pointer_up()
  })
}

test "a finger that has rested lifts quietly, and a tap makes the dog bark" {
  set_time_limit(20m)
  tab = open_moor("/?ewes=1")
  (place, far_off) = (at(215.0, 14.0), at(262.0, 14.0))
  pixel = pixel_of(tab, place)
  tab.finger_down(css("canvas"), pixel.x, pixel.y)
  wait(5s)
  draw_frame(tab)
  expect shows_cap(tab, place)
  expect not barks(tab, far_off, () => tab.finger_up())
  expect barks(tab, far_off, () => {
    tab.finger_down(css("canvas"), pixel.x, pixel.y)
    wait(300ms)
    tab.finger_up()
  })
}

test "turning a phone keeps the worked dog in view, where he lay" {
  set_time_limit(20m)
  tab = open_moor("/?hour=12&ewes=2", width: 390, height: 760)
  tab.finger_down(css("canvas"), 195.0, 130.0)
  tab.finger_up()
  wait(6s)
  place = at(200.0, 130.0 * 224.0 / 668.0)
  for (width, height, is_paused) in [
    (760, 390, false),
    (390, 760, false),
    (760, 390, true),
    (390, 760, true),
  ] {
    if is_paused { tab.press("p") }
    tab.resize(width, height)
    if is_paused {
      wait(2s)
      tab.click("Carry on")
    }

    wait(800ms)
    draw_frame(tab)
    (box, pixel) = (tab.bounding_box(css("canvas")), pixel_in_view(tab, place))
    expect 0.0 < pixel.x < box.width and 0.0 < pixel.y < box.height
    expect brightness(tab.color_at(css("canvas"), pixel.x, pixel.y)) < 42
  }
}

test "a pinch whose second finger is late sends the dog to the first, and a prompt one doesn't" {
  set_time_limit(20m)
  (lag, ends, not_at) =
    each((400ms, at(100.0, 108.0), Name.cap.start), (50ms, at(187.0, 108.0), at(100.0, 108.0)))
  tab = open_moor("/?hour=12&ewes=1")
  tab.finger_down(css("canvas"), 250.0, 270.0)
  wait(lag)
  tab.finger_down(css("canvas"), 700.0, 200.0, finger: 2)
  wait(1s)
  tab.finger_up()
  tab.finger_up(finger: 2)
  wait(5s)
  draw_frame(tab)
  expect shows_cap(tab, ends) and not shows_cap(tab, not_at)
}

test "after an arrow, a resting mouse doesn't call the dog back until it moves" {
  set_time_limit(20m)
  tab = open_moor("/?hour=12&ewes=1")
  tab.point_at(css("canvas"), 250.0, 270.0)
  wait(5s)
  tab.press("down")
  wait(5s)
  draw_frame(tab)
  expect shows_cap(tab, at(100.0, 114.0)) and not shows_cap(tab, at(100.0, 108.0))

  tab.point_at(css("canvas"), 300.0, 270.0)
  wait(5s)
  draw_frame(tab)
  expect shows_cap(tab, at(120.0, 108.0)) and not shows_cap(tab, at(100.0, 114.0))
}
