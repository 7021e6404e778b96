// What the page announces by itself: a full pen, a clear moor and the first sunset.
import test_tabs { BrowserTab, css, role, wait }
import ./helpers/boxes { middle_of }
import ./helpers/tabs { open_moor, open_undrawn_moor }
import ./helpers/twin { all_but_clear_moor, order_time, pen_farm, twin_day }
import ./rules/farms { Farm }

with test_tabs

test "each full pen is announced, and the last one ends the gather" {
  set_time_limit(20m)
  tab = open_moor("/?ewes=1")
  var twin = twin_day(1)
  for farm in Farm.all {
    pen_farm(tab, edit twin, farm)
    if twin.phase() == :gathered { wait(order_time) }
    expect tab.has_text(css(".toasts"), "All of {farm.title}'s sheep are in.")

    // The dog can still be sent to the ground under the news.
    if twin.phase() == :gathering {
      for pixel in tab.bounding_boxes(css(".toast")).map(middle_of) {
        tab.point_at(css("canvas"), pixel.x, pixel.y)
      }
    }
  }

  expect tab.is_visible("The moor is clear")
  expect tab.has_text(role(:dialog), "you had penned 10 of the 10 sheep.")
}

test "the count is taken at sunset, and the work can go on by moonlight" {
  set_time_limit(20m)
  tab = open_moor("/?hour=18&ewes=4")
  wait(59s)
  expect tab.count(role(:dialog)) == 0
  wait(3s)
  expect tab.is_visible("The sun has set")
  expect tab.is_visible("By 7:00 pm, you had penned 0 of the 25 sheep.")
  tab.click("Work on by moonlight")
  wait(2s)
  expect tab.count(role(:dialog)) == 0
  expect tab.texts(role(:timer)) == ["Day 1, 7:02 pm"]
}

// The count's heading and its way back, or nothing if it's closed.
fn count_words(tab: BrowserTab) -> List<Text> { tab.texts(css(".reckoning :is(h2, .primary)")) }

fn expect_no_count_at(tab: BrowserTab, time: Str) {
  expect tab.texts(role(:timer)) == [time] and tab.count(css("dialog")) == 0
}

test "a day that starts before sunrise has had no sunset, and only its first opens the count" {
  set_time_limit(30m)
  tab = open_undrawn_moor("/?hour=3&ewes=1")
  wait(1s)
  expect_no_count_at(tab, "Day 1, 3:01 am")
  tab.click("Pause")
  expect count_words(tab) == ["The count so far", "Carry on"]
  tab.click("Carry on")
  wait(240s)
  expect_no_count_at(tab, "Day 1, 7:01 am")
  wait(718s)
  expect_no_count_at(tab, "Day 1, 6:59 pm")
  wait(2s)
  expect count_words(tab) == ["The sun has set", "Work on by moonlight"]
  expect tab.texts(role(:timer)) == ["Day 1, 7:00 pm"]
}

test "a day that starts at sunset has had it, so the count doesn't open" {
  set_time_limit(20m)
  tab = open_undrawn_moor("/?hour=19&ewes=1")
  wait(5s)
  expect_no_count_at(tab, "Day 1, 7:05 pm")
  tab.click("Pause")
  expect count_words(tab) == ["The sun has set", "Work on by moonlight"]
}

test "a clear moor is news once and its sunset isn't, but the next day's is" {
  set_time_limit(30m)
  tab = open_undrawn_moor("/?ewes=1")
  all_but_clear_moor(tab)
  wait(order_time + 1s)
  expect count_words(tab) == ["The moor is clear", "Look at the tracks"]
  tab.click("Look at the tracks")
  while not tab.has_text(role(:timer), " 7:") or not tab.has_text(role(:timer), "pm") {
    wait(30s)
    expect tab.count(css("dialog")) == 0
  }

  expect tab.count(css(".toast")) == 0
  tab.click("Pause")
  expect count_words(tab) == ["The moor is clear", "Look at the tracks"]

  tab.click("Start a new day")
  tab.press_in("Start again", "enter")
  wait(719600ms)
  expect_no_count_at(tab, "Day 2, 6:59 pm")
  wait(2s)
  expect count_words(tab) == ["The sun has set", "Work on by moonlight"]
}
