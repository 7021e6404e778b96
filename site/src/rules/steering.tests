import ./farms { Farm }
import ./flock { Flock }
import ./pace { tick_seconds, ticks_per_second }
import ./sheep { Birth }
import ./shepherding { alone, far_dog }

test "two dogs never send a ewe toward the harder one, or faster than he would alone" (
  place: Point,
  one: Threat,
  other: Threat,
) {
  ewe = Sheep(Birth { farm: :red, patch: place }, place)
  by_both = fleeing_both(ewe, one, other)
  expect by_both == fleeing_both(ewe, other, one)

  // A dog on her very spot pushes her no way at all.
  harder = [one, other].max_by(threat => (threat.at != place, threat.pressure)) else return
  alone = fleeing(ewe, harder)
  expect by_both.dot(alone) > -1e-9 and by_both.length() < alone.length() + 1e-9
}

// A ewe stands at each point of a grid that's within 20 m of the pen's middle, row by row from the
// north west. Every tenth is a stranger.
fn on_grid(pen: Farm, other: Farm, spacing: F64, has_mixed_quirks: Bool = false) -> Flock {
  var flock = Flock()
  for row in -13..=13 {
    for column in -13..=13 {
      offset = vec2(F64(column), F64(row)) * spacing
      if offset.length() > 20.0 { continue }
      k = flock.sheep.size
      farm = if k % 10 == 0 { other } else { pen }
      quirk = if has_mixed_quirks { F64(k * 37 % 101) / 100.0 } else { 0.5 }
      flock.add_ewe(farm, farm.summit, Point.near(pen.pen.meters() + offset), quirk)
    }
  }

  flock
}

fn strangers_in(pen: Farm, flock: Flock) -> Int {
  flock.sheep.count(one => one.birth.farm != pen and pens.holds(pen, one.body.at))
}

// With no dog near, this waits until the pen has no stranger in it, or for two minutes. It returns
// how many are left. All the pen's own ewes have to be in it throughout.
fn strangers_left(pen: Farm, edit flock: Flock, moor: Moor) -> Int {
  for tick in 0..120 * ticks_per_second {
    if strangers_in(pen, flock) == 0 { break }
    flock.step(moor, alone(far_dog()), F64(tick) * tick_seconds)
    expect flock.sheep.all(one => one.birth.farm != pen or one.is_lamb() or one.is_in_own_pen())
  }

  strangers_in(pen, flock)
}

test "44 of Moss End's ewes all get out from among 393 of Whin Garth's" {
  set_time_limit(5m)
  var flock = on_grid(:yellow, :green, 1.7)
  expect (flock.sheep.size, strangers_in(:yellow, flock)) == (393 + 44, 44)
  expect strangers_left(:yellow, edit flock, Moor()) == 0
}
