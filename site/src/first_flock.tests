// The example in README.md, step by step.
import test_tabs { css, wait }
import ./helpers/tabs { open_undrawn_moor }
import ./helpers/working { send_dog }
import ./rules/brace { Name }
import ./rules/farms { Farm }
import ./rules/pens
import ./rules/point { Point }

test "a slow walk from Heather Knott to Ling Cote's gate pens a first flock" with test_tabs {
  set_time_limit(20m)
  tab = open_undrawn_moor()
  wait(each(2s, 20s))
  (flag, gate) = (Farm.purple.summit, pens.outside_gate(:purple, 0.0))
  send_dog(tab, flag)
  wait(3s)
  for step in 1..=75 {
    send_dog(tab, Point.near(flag.meters().mix(gate.meters(), F64(step) / 75.0)))
    wait(400ms)
  }

  expect tab.has_text(css(".scoreboard"), "astray")
  send_dog(tab, Name.tweed.start)
  wait(30s)
  expect not tab.has_text(css(".scoreboard"), "astray")
  expect (tab.texts(css("li strong"))[Int(Farm.purple)].to_int() else 0) >= 5
}
