// Ways for a test to open the page.
import test_tabs { BrowserTab, open_blank_tab, wait }

fn blank_tab(width: Int, height: Int, has_touch: Bool) -> BrowserTab {
  tab = open_blank_tab()
  if has_touch { tab.add_touch_screen() }
  tab.resize(width, height)
  tab
}

// A GPU that's drawn in software is slow, so the page has few frames, and only `draw_frame` draws.
fn slow_tab(width: Int, height: Int, has_touch: Bool = false) -> BrowserTab {
  tab = blank_tab(width, height, has_touch)
  tab.add_gpu()
  tab.set_frame_rate(5)
  tab
}

pub fn open_moor(address: Str = "/", width: Int = 1000, height: Int = 624) -> BrowserTab {
  tab = slow_tab(width, height)
  tab.visit(address)
  wait(400ms)
  draw_frame(tab)
  tab
}

// This is much quicker, but it skips what's drawn at the start, so a test mustn't read its picture.
pub fn open_undrawn_moor(
  address: Str = "/",
  width: Int = 1000,
  height: Int = 624,
  has_touch: Bool = false,
) -> BrowserTab {
  tab = slow_tab(width, height, has_touch)
  tab.set_gpu_drawing(false)
  tab.visit(address)
  wait(600ms)
  tab
}

// This is the quickest, but with no GPU the day stands still.
pub fn open_without_gpu(
  address: Str = "/",
  width: Int = 1280,
  height: Int = 800,
  has_touch: Bool = false,
) -> BrowserTab {
  tab = blank_tab(width, height, has_touch)
  tab.visit(address)
  tab
}

// Lets one frame pass, and draws it for a test to read.
pub fn draw_frame(tab: BrowserTab) {
  tab.set_gpu_drawing(true)
  wait(200ms)
  tab.set_gpu_drawing(false)
}
