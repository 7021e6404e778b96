import test_tabs { BrowserTab, css, wait }
import vectors { vec2 }
import ./helpers/boxes { middle_of }
import ./helpers/pixels { pixel_in_view }
import ./helpers/tabs { open_undrawn_moor }
import ./helpers/working { send_dog }
import ./rules/brace { Name }
import ./rules/point { Point, Vector, at, direction }

with test_tabs

fn is_waiting_at(tab: BrowserTab, name: Name, place: Point) -> Bool {
  tab.texts(css(".waiting")) == ["{name.title} is waiting for you"]
    and (middle_of(tab.bounding_box(css(".waiting"))) - pixel_in_view(tab, place)).length() < 1.5
}

test "the dog who's taken up is shown to be waiting, until any order" {
  set_time_limit(20m)
  tab = open_undrawn_moor("/?ewes=1")
  expect tab.count(css(".waiting, .marker")) == 0
  tab.press("s")
  wait(2s)
  expect is_waiting_at(tab, :tweed, Name.tweed.start)

  // Arrows count from his own post, and don't give the mouse back.
  tab.press("down")
  expect tab.count(css(".waiting")) == 0
  send_dog(tab, at(50.0, 50.0))
  wait(2s)
  expect is_waiting_at(tab, :tweed, at(193.0, 114.0))
  tab.press("b")
  expect tab.count(css(".waiting")) == 0

  tab.press("s")
  expect is_waiting_at(tab, :cap, Name.cap.start)
  tab.tap(css("canvas"))
  expect tab.count(css(".waiting")) == 0

  // The mouse takes him up from exactly 40 pixels.
  tab.press("s")
  tab.point_at(css("canvas"), 482.5, 326.0)
  expect is_waiting_at(tab, :tweed, at(193.0, 114.0))
  tab.point_at(css("canvas"), 482.5, 325.0)
  expect tab.count(css(".waiting")) == 0

  // A new day puts both back, and the mouse needn't take Cap up.
  wait(2s)
  for key in ["s", "s", "p"] { tab.press(key) }
  tab.click("Start a new day")
  tab.press_in("Start again", "enter")
  wait(1s)
  expect tab.count(css(".waiting")) == 0
  for name in [Name.tweed, :cap] {
    tab.press("s")
    expect is_waiting_at(tab, name, name.start)
  }
}

test "a marker is at the edge on the other dog's side, points to him, and is clear of the buttons" {
  set_time_limit(20m)
  tab = open_undrawn_moor("/?ewes=1", width: 390, height: 760)
  for _ in 0..2 { tab.press("z") }
  stage = tab.bounding_box(css("canvas"))

  // Cap goes round Tweed, and ends up with him beyond the zoom buttons.
  for (east, south, way) in [
    (0, 12, vec2(0.0, -1.0)),
    (12, -12, vec2(-1.0, 0.0)),
    (-12, -12, vec2(0.0, 1.0)),
    (-6, 0, vec2(1.0, 1.7)),
  ] {
    for _ in 0..east.abs() {
      tab.press(if east > 0 { "right" } else { "left" })
    }

    for _ in 0..south.abs() {
      tab.press(if south > 0 { "down" } else { "up" })
    }

    wait(4s)
    expect tab.texts(css(".marker")) == ["Tweed"]
    (box, middle) = (tab.bounding_box(css(".marker")), middle_of(tab.bounding_box(css(".marker"))))
    to_tweed = (pixel_in_view(tab, Name.tweed.start) - middle).normalize_or_zero()
    expect to_tweed.dot(way.normalize_or_zero()) > 0.8
    expect arrow_of(tab).dot(to_tweed) > 0.97

    margins = [box.x, box.y, stage.width - box.x - box.width, stage.height - box.y - box.height]
    expect margins.all(margin => margin > -0.1) and margins.any(margin => margin < 53.0)
    expect not tab.bounding_boxes(css(".stage button")).any(button => button.overlaps(box))
  }

  tab.click("Show all")
  expect tab.count(css(".marker")) == 0
}

fn arrow_of(tab: BrowserTab) -> Vector {
  style = tab.attribute(css(".marker i"), "style") else ""
  angle = style.replace("rotate:", "").replace("rad", "").replace(";", "").trim().to_float()
  direction(angle else panic("there's no angle in {style}"))
}
