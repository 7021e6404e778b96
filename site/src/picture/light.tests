import test_tabs
import ../helpers/pixels { brightness, color_of }
import ../helpers/tabs { open_moor }
import ../rules/farms { Farm }

test "a moonlit pen is blue and dim, but not black" with test_tabs {
  set_time_limit(20m)
  turf = color_of(open_moor("/?hour=22"), Farm.purple.pen)
  expect 25 < brightness(turf) < 70 and turf.b > turf.r
}
