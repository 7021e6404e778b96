// Working both dogs, from the player's hand to the picture.
import test_tabs { BrowserTab, css, wait }
import vectors { vec2 }
import ./helpers/boxes { middle_of }
import ./helpers/pixels { brightness, color_of, pixel_in_view, pixel_of, shows_cap, shows_tweed }
import ./helpers/tabs { draw_frame, open_moor }
import ./helpers/working { barks, click, send_dog }
import ./rules/brace { Name }
import ./rules/point { Point, at }

with test_tabs

// The rim of a dog's pale ground is 34 m off while he's on his feet. This looks to the south.
fn is_on_his_feet(tab: BrowserTab, place: Point) -> Bool {
  rim = brightness(color_of(tab, Point { ..place, y: place.y + 33_700 }))
  rim > brightness(color_of(tab, Point { ..place, y: place.y + 34_500 })) + 15
}

test "Cap alone obeys a click, and when he's left running he holds that place until he's ordered" {
  set_time_limit(20m)
  tab = open_moor("/?ewes=1&hour=12")
  post = at(87.0, 108.0)
  expect barks(tab, at(182.0, 152.0), () => click(tab, post))
  expect shows_tweed(tab, Name.tweed.start)
  wait(400ms)
  tab.press("s")
  wait(1m)
  draw_frame(tab)
  expect shows_cap(tab, post) and is_on_his_feet(tab, post)
  expect shows_tweed(tab, Name.tweed.start) and not is_on_his_feet(tab, Name.tweed.start)

  tab.press("s")
  wait(5s)
  draw_frame(tab)
  expect shows_cap(tab, post) and is_on_his_feet(tab, post)

  tab.press("right")
  wait(4s)
  tab.press("s")
  wait(1m)
  draw_frame(tab)
  expect shows_cap(tab, at(93.0, 108.0)) and not is_on_his_feet(tab, at(93.0, 108.0))
  expect shows_tweed(tab, Name.tweed.start)
}

test "after a right click, the mouse steers nobody until it comes near the new dog, or clicks" {
  set_time_limit(20m)
  tab = open_moor("/?ewes=1&hour=12")
  (cap, tweed) = (at(375.0, 25.0), Name.tweed.start)
  send_dog(tab, cap)
  wait(7s)
  expect not barks(tab, at(375.0, 70.0), () => tab.right_click(css("canvas")))
  for offset in [vec2(300.0, 0.0), vec2(0.0, -41.0), vec2(-200.0, 150.0), vec2(41.0, 0.0)] {
    pixel = pixel_of(tab, tweed) + offset
    tab.point_at(css("canvas"), pixel.x, pixel.y)
    wait(1s)
  }

  draw_frame(tab)
  expect shows_cap(tab, cap) and shows_tweed(tab, tweed)

  near = pixel_of(tab, tweed) + vec2(39.0, 0.0)
  tab.point_at(css("canvas"), near.x, near.y)
  send_dog(tab, at(30.0, 60.0))
  wait(7s)
  draw_frame(tab)
  expect shows_cap(tab, cap) and shows_tweed(tab, at(30.0, 60.0))

  tab.right_click(css("canvas"))
  expect not barks(tab, at(370.0, 68.0), () => click(tab, at(215.0, 14.0)))
  wait(7s)
  expect barks(tab, at(258.0, 14.0), () => click(tab, at(215.0, 14.0)))
  expect shows_cap(tab, at(215.0, 14.0)) and shows_tweed(tab, at(30.0, 60.0))
}

test "on a phone, a finger that rests through a swap gives no order, and a tap on the marker does" {
  set_time_limit(20m)
  tab = open_moor("/?ewes=1&hour=12", width: 390, height: 760)
  (cap, tweed) = (at(37.0, 108.0), Name.tweed.start)
  for _ in 0..25 { tab.press("left") }
  wait(6s)
  expect tab.texts(css(".marker")) == ["Tweed"]
    and middle_of(tab.bounding_box(css(".marker"))).x > 330.0

  on_cap = pixel_in_view(tab, cap)
  tab.finger_down(css("canvas"), on_cap.x, on_cap.y)
  wait(5s)
  tab.finger_down("Work Tweed", 10.0, 10.0, finger: 2)
  tab.finger_up(finger: 2)
  wait(1s)
  expect 40.0 < pixel_in_view(tab, tweed).x < 350.0
  expect tab.texts(css(".marker")) == ["Cap"]
    and middle_of(tab.bounding_box(css(".marker"))).x < 60.0

  // This ground is too far off for Tweed, unless he barks.
  far_off = at(170.0, 145.0)
  tab.finger_move(css("canvas"), 300.0, 330.0)
  wait(1s)
  expect not barks(tab, far_off, () => tab.finger_up())
  expect shows_tweed(tab, tweed) and tab.is_visible("Tweed is waiting for you")

  // The finger's place is turned into meters before the view can follow him.
  on_marker = middle_of(tab.bounding_box(css(".marker")))
  goal = Point.near(tweed.meters() + (on_marker - pixel_in_view(tab, tweed)) * (224.0 / 668.0))
  expect barks(tab, far_off, () => {
    tab.finger_down(css("canvas"), on_marker.x, on_marker.y)
    tab.finger_up()
  })

  wait(4s)
  draw_frame(tab)
  expect shows_tweed(tab, goal)

  tab.press("s")
  wait(1s)
  draw_frame(tab)
  expect shows_cap(tab, cap) and not is_on_his_feet(tab, cap)
}
