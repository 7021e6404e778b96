import test_tabs { css, role, wait }
import ./helpers/tabs { open_moor, open_undrawn_moor }

with test_tabs

test "the day stands still for the count, and a new one starts at sunrise" {
  set_time_limit(20m)
  tab = open_moor()
  wait(2s)
  tab.click("Pause")
  wait(3s)
  expect tab.is_visible("The count so far")
  expect tab.is_visible("By 7:02 am, you had penned 0 of the 2,500 sheep.")
  tab.click("Start a new day")
  tab.click("Start again")
  wait(1600ms)
  expect tab.count(role(:dialog)) == 0
  expect tab.texts(role(:timer)) == ["Day 2, 7:01 am"]
}

test "the morning after is daytime again, on the same day, and its sunset opens nothing" {
  set_time_limit(30m)
  tab = open_undrawn_moor("/?hour=23&ewes=1", width: 320, height: 290)
  for (seconds, time, title, back) in [
    (479, "6:59 am", "The sun has set", "Work on by moonlight"),
    (1, "7:00 am", "The count so far", "Carry on"),
    (120, "9:00 am", "The count so far", "Carry on"),
    (599, "6:59 pm", "The count so far", "Carry on"),
    (1, "7:00 pm", "The sun has set", "Work on by moonlight"),
  ] {
    wait(1s * seconds)
    expect tab.count(css("dialog")) == 0 and tab.texts(role(:timer)) == ["Day 1, {time}"]
    tab.press("p")
    expect tab.texts(css("dialog h2")) == [title]
    tab.press_in(back, "enter")
  }
}
