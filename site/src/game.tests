// How the loop keeps time.
import test_tabs { role, wait }
import ./helpers/tabs { open_undrawn_moor }

with test_tabs

test "a slow frame makes up for a quarter of a second at most" {
  set_time_limit(20m)
  tab = open_undrawn_moor("/?hour=12&ewes=1")
  tab.set_frame_rate(1)
  expect tab.texts(role(:timer)) == ["Day 1, 12:00 pm"]
  wait(40s)
  expect tab.texts(role(:timer)) == ["Day 1, 12:10 pm"]
}

test "the day stands still while there's no GPU, and then runs on from where it stood" {
  set_time_limit(20m)
  tab = open_undrawn_moor("/?hour=12&ewes=1")
  wait(30s)
  expect tab.texts(role(:timer)) == ["Day 1, 12:30 pm"]
  tab.lose_gpu(5s)
  wait(4s)
  expect tab.texts(role(:timer)) == ["Day 1, 12:30 pm"]
  expect tab.texts(role(:alert)) == ["This page needs a browser that has WebGPU."]

  // The page asks for a GPU every two seconds, so it was without one for six.
  wait(10s)
  expect tab.count(role(:alert)) == 0 and tab.texts(role(:timer)) == ["Day 1, 12:38 pm"]
}
