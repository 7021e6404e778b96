import test_tabs { wait }
import ./looking { look, open_moor, shows_dog }
import ./rules/point { at }

test "the keys send the dog, even when they're held, and zoom and pause" with test_tabs {
  set_time_limit(20m)
  tab = open_moor("/?ewes=1")
  for key in ["down", "down", "up", "left"] { tab.press(key) }
  tab.key_down("right")
  for _ in 0..3 { tab.key_repeat("right") }
  tab.key_up("right")
  expect not shows_dog(tab, at(205.0, 114.0))
  wait(2s)
  look(tab)
  expect shows_dog(tab, at(205.0, 114.0))

  tab.press("z")
  expect tab.is_enabled("Zoom out")
  tab.press("x")
  expect tab.is_disabled("Zoom out")
  tab.press("p")
  expect tab.is_visible("The count so far")
}
