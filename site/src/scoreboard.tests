import test_tabs { BoundingBox, css, open_tab, role }
import vectors { vec2 }
import ./looking { color_of, dye_of, open_moor, play_both, twin_day }
import ./rules/pens
import ./rules/point { at }

with test_tabs

test "the day begins at seven, with every sheep on the hill" {
  tab = open_tab("/")
  expect tab.texts(role(:timer)) == ["Day 1, 7:00 am"]
  expect tab.texts(css(".farm"))
    == ["Rowan Gill", "Whin Garth", "Moss End", "Tarn Foot", "Ling Cote"]
  expect tab.texts(css(".rest")) == List.filled(5, "500 on the hill")
}

test "a drive into a pen shows in the counts, and in the ring round that pen" {
  set_time_limit(20m)
  tab = open_moor()
  var twin = twin_day()
  for goal in [
    at(184.0, 200.0), at(72.0, 200.0), at(92.0, 172.0), at(104.0, 160.0), at(124.0, 156.0),
    at(124.0, 140.0),
  ] {
    play_both(tab, edit twin, goal, 2)
  }

  expect twin.counts[Int(Farm.purple)].penned > 10 and twin.counts[Int(Farm.red)].astray > 0
  expect tab.texts(role(:timer)) == ["Day 1, 7:12 am"]
  expect tab.texts(css("li strong")) == twin.counts.map(count => "{count.penned}")
  expect tab.texts(css(".rest")) == twin.counts.map(
    count => "{count.on_hill} on the hill, {count.astray} astray".replace(", 0 astray", "")
  )

  expect dye_of(color_of(tab, pens.around(:purple, 3.14, 24.2))) == :purple
  expect dye_of(color_of(tab, pens.around(:purple, 1.5, 24.2))) is none

  tab.click("Pause")
  expect tab.has_text(role(:dialog), "you had penned {twin.counts[4].penned} of the 2,500 sheep")
  expect tab.texts(css("tbody tr")) == Farm.all.map(farm => {
    count = twin.counts[Int(farm)]
    "{farm.title} {count.on_hill} {count.penned} {count.astray} 500"
  })
}

test "the page fits a phone" {
  tab = open_tab("/")
  tab.resize(360, 700)
  for box in tab.bounding_boxes(css(".scoreboard > *, li strong, .advice")) {
    expect box.x >= 0.0 and box.x + box.width <= 360.0 and box.y + box.height <= 700.0
  }
}

test "each farm's name and count stay on one line in a small window" {
  tab = open_tab("/")
  tab.resize(each(970, 1280), 700)
  expect tab.bounding_boxes(css("li")).all(box => box.height < 45.0)
}

fn gap(one: BoundingBox, other: BoundingBox) -> F64 {
  vec2(
    max(max(one.x - other.x - other.width, other.x - one.x - one.width), 0.0),
    max(max(one.y - other.y - other.height, other.y - one.y - one.height), 0.0),
  ).length()
}

test "a penned figure is nearer to its own farm's dot than to the next one" {
  tab = open_tab("/")
  tab.resize(1000, 624)
  (figures, dots) = (tab.bounding_boxes(css("li strong")), tab.bounding_boxes(css("li .dye")))
  for k in 0..4 {
    expect gap(figures[k], dots[k]) < gap(figures[k], dots[k + 1])
  }
}
