import test_tabs { open_tab, role }
import ./looking { brightness, color_of, open_moor }
import ./rules/land
import ./rules/point { at }

with test_tabs

test "a browser with no GPU is told what it needs" {
  expect open_tab("/").texts(role(:alert)) == ["This page needs a browser that has WebGPU."]
}

test "the ground has a beck, grassy banks and heather" {
  set_time_limit(120s)
  tab = open_moor()
  water = color_of(tab, at(F64(land.beck_x(120)), 120.0))
  expect water.b > water.r + 30
  bank = color_of(tab, at(F64(land.beck_x(120)) - 8.0, 120.0))
  expect bank.g > bank.r and bank.g > bank.b + 25
  heather = color_of(tab, at(108.0, 166.0))
  expect heather.r > heather.g + 10 and heather.b > heather.g
}

test "a wall is drawn where it stands, with its morning shadow to the west" {
  set_time_limit(120s)
  tab = open_moor()
  (west, wall, east) =
    (color_of(tab, at(284.0, 72.0)), color_of(tab, at(286.0, 72.0)), color_of(tab, at(288.0, 72.0)))
  expect wall.b > east.b + 10
  expect brightness(west) < brightness(east) - 8
}
