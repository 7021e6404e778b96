// Getting the page to open its count, in each way that it can.
import test_tabs { BrowserTab, wait }
import ./pressing { Device }
import ./tabs { open_undrawn_moor }
import ./twin { all_but_clear_moor }

pub table Occasion | heading: Str {
  pause            | "The count so far"
  sunset           | "The sun has set"
  clear_moor       | "The moor is clear"
}

// Leaves the count just as it has opened, in a window of this size.
pub fn open_count(occasion: Occasion, device: Device, width: Int, height: Int) -> BrowserTab {
  address = if occasion == :sunset { "/?hour=18&ewes=1" } else { "/?ewes=1" }
  tab = open_undrawn_moor(address, has_touch: device == :finger)
  match occasion {
    :pause => {}
    :sunset => wait(59s)
    :clear_moor => all_but_clear_moor(tab)
  }

  tab.resize(width, height)
  if occasion == :pause { tab.press("p") }
  wait(1s)
  expect tab.is_visible(occasion.heading)
  tab
}
