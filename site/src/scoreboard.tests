import test_tabs { css, open_tab, role, wait }
import ./helpers/boxes { gap }
import ./helpers/pixels { color_of, dye_of }
import ./helpers/tabs { open_moor, open_undrawn_moor }
import ./helpers/twin { send_cap_with_twin, twin_day }
import ./helpers/working { send_dog }
import ./rules/pens
import ./rules/point { at }

with test_tabs

test "the day begins at seven, with every sheep on the hill" {
  tab = open_tab("/")
  expect tab.texts(role(:timer)) == ["Day 1, 7:00 am"]
  expect tab.texts(css(".farm"))
    == ["Rowan Gill", "Whin Garth", "Moss End", "Tarn Foot", "Ling Cote"]
  expect tab.texts(css(".rest")) == List.filled(5, "500 on the hill")
}

// Two seconds toward each of these puts some sheep in the purple pen, and some strangers with them.
const drive = [
  at(184.0, 200.0), at(72.0, 200.0), at(92.0, 172.0), at(104.0, 160.0), at(124.0, 156.0),
  at(124.0, 140.0),
]

test "a drive into a pen shows in the counts, and in the ring round that pen" {
  set_time_limit(20m)
  tab = open_moor()
  var twin = twin_day()
  for goal in drive { send_cap_with_twin(tab, edit twin, goal, 2) }
  expect twin.counts[Int(Farm.purple)].penned > 10 and twin.counts[Int(Farm.red)].astray > 0
  expect tab.texts(role(:timer)) == ["Day 1, 7:12 am"]
  expect tab.texts(css("li strong")) == twin.counts.map(count => "{count.penned}")
  expect tab.texts(css(".rest")) == twin.counts.map(
    count => "{count.on_hill} on the hill, {count.astray} astray".replace(", 0 astray", "")
  )

  expect dye_of(color_of(tab, pens.around(:purple, 3.14, 24.2))) == :purple
  expect dye_of(color_of(tab, pens.around(:purple, 1.5, 24.2))) is none

  tab.click("Pause")
  expect tab.has_text(role(:dialog), "you had penned {twin.counts[4].penned} of the 2,500 sheep")
  expect tab.texts(css("tbody tr")) == Farm.all.map(farm => {
    count = twin.counts[Int(farm)]
    "{farm.title} {count.on_hill} {count.penned} {count.astray} 500"
  })
}

test "the page fits a phone" {
  tab = open_tab("/")
  tab.resize(360, 700)
  for box in tab.bounding_boxes(css(".scoreboard > *, li strong, .advice")) {
    expect box.x >= 0.0 and box.x + box.width <= 360.0 and box.y + box.height <= 700.0
  }
}

test "no line of a farm's score wraps in a small window" {
  tab = open_tab("/")
  tab.resize(each(970, 1280), 700)
  expect tab.bounding_boxes(css("li")).all(box => box.height < 45.0)
}

test "a penned figure is nearer to its own farm's dot than to the next one" {
  tab = open_tab("/")
  tab.resize(1000, 624)
  (figures, dots) = (tab.bounding_boxes(css("li strong")), tab.bounding_boxes(css("li .dye")))
  for k in 0..4 {
    expect gap(figures[k], dots[k]) < gap(figures[k], dots[k + 1])
  }
}

test "at any width, each penned figure has its label, and stands with its farm's dot and name" {
  set_time_limit(20m)
  tab = open_undrawn_moor()
  for goal in drive {
    send_dog(tab, goal)
    wait(2s)
  }

  expect tab.texts(css("li strong")).any(figure => figure.size >= 2)
    and tab.is_visible(css("li em"))
  for width in [320, 360, 390, 600, 960, 961, 1000, 1270, 1271, 1280, 1920] {
    tab.resize(width, 700)
    dots = tab.bounding_boxes(css("li .dye"))
    for k in 0..5 {
      item = "li:nth-child({k + 1})"
      (name, label) = (css("{item} .farm span"), css("{item} small", text: "penned"))

      // Words that are only there for a screen reader have a box, but can't be pointed at.
      for words in [name, label] { tab.hover(words) }
      figure = tab.bounding_box(css("{item} strong"))
      expect gap(figure, tab.bounding_box(label)) < 8.0
        and gap(figure, tab.bounding_box(name)) < 12.0
      expect dots.min_by(dot => gap(figure, dot)) == dots[k]

      // There's room for all three digits of a full pen.
      digits = F64(tab.texts(css("{item} strong"))[0].size)
      (room, last) = (tab.bounding_box(css(item)), tab.bounding_box(label))
      expect last.x + last.width + figure.width * (3.0 / digits - 1.0) <= room.x + room.width
      expect not tab.overflows_horizontally(css(item)) and room.y + room.height <= 700.0
    }
  }
}
