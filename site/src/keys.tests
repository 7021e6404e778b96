import test_tabs { BrowserTab, css, wait }
import ./helpers/pixels { brightness, pixel_of, shows_cap }
import ./helpers/tabs { draw_frame, open_moor }
import ./rules/brace { Name }
import ./rules/point { at }

test "the keys send the dog, even when they're held, and zoom and pause" with test_tabs {
  set_time_limit(20m)
  tab = open_moor("/?ewes=1")
  for key in ["down", "down", "up", "left"] { tab.press(key) }
  tab.key_down("right")
  for _ in 0..3 { tab.key_repeat("right") }
  tab.key_up("right")
  expect not shows_cap(tab, at(205.0, 114.0))
  wait(2s)
  draw_frame(tab)
  expect shows_cap(tab, at(205.0, 114.0))

  tab.press("z")
  expect tab.is_enabled("Zoom out")
  tab.press("x")
  expect tab.is_disabled("Zoom out")
  tab.press("p")
  expect tab.is_visible("The count so far")
}

// The dog starts in this column of pixels, and keeps to it if he's only sent north or south.
fn rows_with_dog(tab: BrowserTab) -> List<F64> {
  column = pixel_of(tab, Name.cap.start).x
  List
    .filled_by(56, k => F64(k) * 10.0 + 5.0)
    .filter(row => brightness(tab.color_at(css("canvas"), column, row)) < 42)
}

test "a close view keeps the dog in sight, as he runs flat out and where he stops" with test_tabs {
  set_time_limit(20m)
  tab = open_moor("/?hour=12&ewes=1")
  for _ in 0..3 { tab.press("z") }
  for _ in 0..14 { tab.press("down") }
  for pause in [600ms, 4s] {
    wait(pause)
    draw_frame(tab)
    rows = rows_with_dog(tab)
    expect rows.size >= 3 and rows.all(row => row < 550.0)
  }
}
