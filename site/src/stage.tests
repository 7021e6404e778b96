import test_tabs { BoundingBox, BrowserTab, css, open_tab, wait }
import ./helpers/boxes { distance }
import ./helpers/pixels { pixel_of, view_of }
import ./helpers/tabs { open_undrawn_moor }

with test_tabs

fn name_box(tab: BrowserTab, name: Str) -> BoundingBox {
  tab.bounding_box(css(".place-name", text: name))
}

test "a pen's name doesn't hide its floor" {
  set_time_limit(20m)
  tab = open_undrawn_moor("/?ewes=1")
  for farm in Farm.all {
    expect distance(name_box(tab, farm.title), pixel_of(tab, farm.pen)) > pens.wall_radius * 2.5
  }
}

fn expect_names_by_their_pens(tab: BrowserTab) {
  view = view_of(tab)
  for farm in Farm.all {
    box = name_box(tab, farm.title)
    meters_to =
      Farm.all.map(other => distance(box, view.pixel_at(other.pen)) / view.pixels_per_meter)
    for other in Farm.all {
      expect meters_to[Int(other)] > pens.wall_radius
      gateway = view.pixel_at(pens.outside_gate(other, 0.0))
      expect distance(box, gateway) / view.pixels_per_meter > pens.wall_radius * pens.gate_spread
    }

    // It's close by its own pen's wall, and nearer to that than to any other.
    expect meters_to[Int(farm)] < pens.wall_radius + 5.0
    expect meters_to.min() == meters_to[Int(farm)]
  }
}

test "at any width and zoom, a pen's name is beside it, and off every floor and gateway" {
  set_time_limit(20m)
  tab = open_undrawn_moor("/?ewes=1")
  for (width, height) in [(320, 568), (390, 800), (844, 390), (1000, 624), (1280, 800)] {
    tab.resize(width, height)
    wait(200ms)
    for _ in 0..5 { tab.press("x") }
    expect tab.is_disabled("Zoom out")
    expect_names_by_their_pens(tab)

    // The whole view shows all of each name.
    stage = tab.bounding_box(css("canvas"))
    for farm in Farm.all {
      box = name_box(tab, farm.title)
      expect box.x >= 0.0
        and box.x + box.width <= stage.width
        and box.y + box.height <= stage.height
    }

    while tab.is_enabled("Zoom in") {
      tab.press("z")
      expect_names_by_their_pens(tab)
    }
  }
}

fn is_described_with(tab: BrowserTab, sheep: Str) -> Bool {
  tab.name_of(css("canvas")).contains("five stone pens and {sheep} sheep.")
}

test "the picture's description gives the true number of sheep" {
  (address, sheep) = each(("/?ewes=4", "25"), ("/?hour=23&ewes=1", "10"), ("/", "2,500"))
  expect is_described_with(open_tab(address), sheep)
}

test "whatever flock the address asks for, the description agrees with the bar" (ewes: u16) {
  set_time_limit(5m)
  tab = open_tab("/?ewes={ewes % 410}")
  on_hill = tab.texts(css(".rest")).filter_map(words => words.replace(" on the hill", "").to_int())
  expect on_hill.size == 5 and is_described_with(tab, on_hill.sum().with_commas())
}
