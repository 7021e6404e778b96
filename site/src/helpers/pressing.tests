// Pressing on the window with a mouse or a finger, as a player does who isn't looking.
import test_tabs { BrowserTab, css }
import ../rules/point { Vector }

pub type Device = mouse | finger

// Presses on a pixel of the window, whatever is there. An open dialog covers all of it.
pub fn press_at(tab: BrowserTab, pixel: Vector, device: Device) {
  cover = [css("dialog.confirm"), css("dialog")].first_where(target => tab.is_visible(target))
    else css("main")
  box = tab.bounding_box(cover)
  (x, y) = (pixel.x - box.x, pixel.y - box.y)
  match device {
    :mouse => {
      tab.point_at(cover, x, y)
      tab.pointer_down()
    }
    :finger => tab.finger_down(cover, x, y)
  }
}

pub fn let_go(tab: BrowserTab, device: Device) {
  match device {
    :mouse => tab.pointer_up()
    :finger => tab.finger_up()
  }
}

pub fn click_at(tab: BrowserTab, pixel: Vector, device: Device = :mouse) {
  press_at(tab, pixel, device)
  let_go(tab, device)
}
