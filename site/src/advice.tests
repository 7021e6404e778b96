import test_tabs { css, wait }
import ./helpers/tabs { open_moor, open_undrawn_moor }
import ./helpers/working { send_dog }
import ./rules/point { at }

test "the advice waits for the dog to move, and then goes on" with test_tabs {
  set_time_limit(20m)
  tab = open_moor("/?ewes=1")
  tab.set_frame_rate(1)
  wait(15s)
  expect tab.has_text(css(".advice"), "Point, and the dog will run there.")
  expect tab.has_text(css(".advice"), "Press S or the “Work Tweed” button to swap dogs.")
  send_dog(tab, at(100.0, 100.0))
  wait(15s)
  expect tab.has_text(css(".advice"), "Frightened sheep crowd together.")
  wait(24s)
  expect tab.has_text(css(".advice"), "Swap dogs with S, a right click or the button below.")
  wait(38s)
  expect tab.count(css(".advice")) == 0
}

test "on a phone, the first advice names the S key and the button, whichever dog that gives"
    with test_tabs {
  set_time_limit(20m)
  tab = open_undrawn_moor("/?ewes=1", width: 390, height: 760)
  for label in ["Work Tweed", "Work Cap"] {
    expect tab.has_text(css(".advice"), "Press S or the “{label}” button to swap dogs.")
    box = tab.bounding_box(css(".advice"))
    expect box.x >= 0.0 and box.x + box.width <= 390.0 and box.y + box.height < 150.0
    tab.click(label)
  }
}
