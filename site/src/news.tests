// What the page announces by itself: a full pen, a clear moor and the first sunset.
import test_tabs { css, role, wait }
import ./helpers/boxes { middle_of }
import ./helpers/tabs { open_moor }
import ./helpers/twin { order_time, pen_farm, twin_day }
import ./rules/farms { Farm }

with test_tabs

test "each full pen is announced, and the last one ends the gather" {
  set_time_limit(20m)
  tab = open_moor("/?ewes=1")
  var twin = twin_day(1)
  for farm in Farm.all {
    pen_farm(tab, edit twin, farm)
    if twin.phase() == :gathered { wait(order_time) }
    expect tab.has_text(css(".toasts"), "All of {farm.title}'s sheep are in.")

    // The dog can still be sent to the ground under the news.
    if twin.phase() == :gathering {
      for pixel in tab.bounding_boxes(css(".toast")).map(middle_of) {
        tab.point_at(css("canvas"), pixel.x, pixel.y)
      }
    }
  }

  expect tab.is_visible("The moor is clear")
  expect tab.has_text(role(:dialog), "you had penned 10 of the 10 sheep.")
}

test "the count is taken at sunset, and the work can go on by moonlight" {
  set_time_limit(20m)
  tab = open_moor("/?hour=18&ewes=4")
  wait(59s)
  expect tab.count(role(:dialog)) == 0
  wait(3s)
  expect tab.is_visible("The sun has set")
  expect tab.is_visible("By 7:00 pm, you had penned 0 of the 25 sheep.")
  tab.click("Work on by moonlight")
  wait(2s)
  expect tab.count(role(:dialog)) == 0
  expect tab.texts(role(:timer)) == ["Day 1, 7:02 pm"]
}
