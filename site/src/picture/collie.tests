import test_tabs { BrowserTab, wait }
import ../helpers/pixels { brightness, color_of, shows_cap, shows_tweed }
import ../helpers/tabs { draw_frame, open_moor }
import ../helpers/working { send_dog }
import ../rules/point { Point, at }

// In the whole view, his ring is nearly six meters from him. This looks for it to his north.
fn is_ringed(tab: BrowserTab, place: Point) -> Bool {
  [5400, 5800, 6200].any(
    gap => brightness(color_of(tab, Point { ..place, y: place.y - gap })) > 215
  )
}

test "by day and by night, one dog is black and one is tan, and the worked one has a ring"
    with test_tabs {
  set_time_limit(20m)
  tab = open_moor("/?ewes=1&hour={each(12, 22)}")
  (cap, tweed) = (at(230.0, 30.0), Name.tweed.start)
  expect shows_cap(tab, Name.cap.start) and shows_tweed(tab, tweed)
  expect not shows_tweed(tab, Name.cap.start) and not shows_cap(tab, tweed)

  send_dog(tab, cap)
  wait(6s)
  draw_frame(tab)
  expect shows_cap(tab, cap) and shows_tweed(tab, tweed)
  expect is_ringed(tab, cap) and not is_ringed(tab, tweed)

  // Each has pale ground of his own, whose rim is ten meters off while he lies.
  for place in [cap, tweed] {
    rim = brightness(color_of(tab, Point { ..place, y: place.y + 9500 }))
    expect rim > brightness(color_of(tab, Point { ..place, y: place.y + 10_800 })) + 12
  }

  tab.press("s")
  draw_frame(tab)
  expect is_ringed(tab, tweed) and not is_ringed(tab, cap)
}
