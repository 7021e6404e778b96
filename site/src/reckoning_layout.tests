// The count can be read in any window, from a small phone's up.
import test_tabs { BrowserTab, css }
import ./helpers/boxes { encloses }
import ./helpers/counts { Occasion, open_count }
import ./helpers/tabs { open_without_gpu }

with test_tabs

fn is_cut_off(tab: BrowserTab) -> Bool {
  tab.overflows_horizontally(css(".reckoning, .reckoning :is(.data-table, th, td, button)"))
}

// Call this as the count opens. It's left closed.
fn expect_readable_count(tab: BrowserTab, back: Str) {
  frame = tab.bounding_box(css(".reckoning"))
  top = tab.bounding_boxes(css(".reckoning :is(h2, .stack > p)")) + [tab.bounding_box(back)]
  expect top.size == 3 and top.all(part => encloses(frame, part)) and tab.is_focused(back)
  if tab.is_visible(css(".toast")) {
    expect tab.bounding_boxes(css(".toast")).all(toast => not top.any(part => part.overlaps(toast)))
  }

  expect tab.count(css("th")) == 5 and not is_cut_off(tab)

  tab.scroll_by(css(".reckoning h2"), 0.0, 2000.0)
  expect encloses(frame, tab.bounding_box(css("summary")))
  tab.press("enter")
  expect tab.count(css("dialog")) == 0
}

test "on a phone the count shows all five columns, and opens at its top" {
  set_time_limit(5m)
  tab = open_without_gpu(has_touch: true)
  for (width, height) in [(320, 568), (760, 390), (320, 290)] {
    tab.resize(width, height)
    tab.press("p")
    expect tab.texts(css("tr > :last-child")) == ["In all", "500", "500", "500", "500", "500"]
    expect_readable_count(tab, "Carry on")
  }
}

test "in any window, the count opens at its top and nothing in it is cut off" {
  set_time_limit(10m)
  tab = open_without_gpu("/?hour=22", has_touch: each(false, true))
  for width in [320, 340, 360, 390, 430, 568, 760, 1280] {
    for height in [290, 390, 568, 800] {
      tab.resize(width, height)
      tab.press("p")
      expect_readable_count(tab, "Work on by moonlight")
    }

    tab.press("p")
    tab.press_in("Keys", "enter")
    expect tab.is_visible(css(".shortcuts")) and not is_cut_off(tab)
    tab.press("escape")
  }
}

test "the count that opens by itself can be read too, with no news over its top" {
  set_time_limit(20m)
  (occasion, back) =
    each((Occasion.sunset, "Work on by moonlight"), (Occasion.clear_moor, "Look at the tracks"))
  (width, height) = each((320, 290), (760, 390))
  expect_readable_count(open_count(occasion, :finger, width, height), back)
}
