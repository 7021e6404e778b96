import math { tau }
import random
import ./farms { Farm }
import ./flock { Flock }
import ./pace { tick_seconds, ticks_per_second }
import ./sheep { Birth }
import ./shepherding { alone, far_dog }

test "two dogs never send a ewe toward the harder one, or faster than he would alone" (
  place: Point,
  one: Threat,
  other: Threat,
) {
  ewe = Sheep(Birth { farm: :red, patch: place }, place)
  by_both = fleeing_both(ewe, one, other)
  expect by_both == fleeing_both(ewe, other, one)

  // A dog on her very spot pushes her no way at all.
  harder = [one, other].max_by(threat => (threat.at != place, threat.pressure)) else return
  alone = fleeing(ewe, harder)
  expect by_both.dot(alone) > -1e-9 and by_both.length() < alone.length() + 1e-9
}

// A ewe stands at each point of a grid that's within 20 m of the pen's middle, row by row from the
// north west. Every tenth is a stranger.
fn on_grid(pen: Farm, other: Farm, spacing: F64, has_mixed_quirks: Bool = false) -> Flock {
  var flock = Flock()
  for row in -13..=13 {
    for column in -13..=13 {
      offset = vec2(F64(column), F64(row)) * spacing
      if offset.length() > 20.0 { continue }
      k = flock.sheep.size
      farm = if k % 10 == 0 { other } else { pen }
      quirk = if has_mixed_quirks { F64(k * 37 % 101) / 100.0 } else { 0.5 }
      flock.add_ewe(farm, farm.summit, Point.near(pen.pen.meters() + offset), quirk)
    }
  }

  flock
}

fn strangers_in(pen: Farm, flock: Flock) -> Int {
  flock.sheep.count(one => one.birth.farm != pen and pens.holds(pen, one.body.at))
}

// With no dog near, this waits until the pen has no stranger in it, or for two minutes. It returns
// how many are left. All the pen's own ewes have to be in it throughout.
fn strangers_left(pen: Farm, edit flock: Flock, moor: Moor) -> Int {
  for tick in 0..120 * ticks_per_second {
    if strangers_in(pen, flock) == 0 { break }
    flock.step(moor, alone(far_dog()), F64(tick) * tick_seconds)
    expect flock.sheep.all(one => one.birth.farm != pen or one.is_lamb() or one.is_in_own_pen())
  }

  strangers_in(pen, flock)
}

test "44 of Moss End's ewes all get out from among 393 of Whin Garth's" {
  set_time_limit(5m)
  var flock = on_grid(:yellow, :green, 1.7)
  expect (flock.sheep.size, strangers_in(:yellow, flock)) == (393 + 44, 44)
  expect strangers_left(:yellow, edit flock, Moor()) == 0
}

test "52 of any farm's ewes get out from among 465 of any other's" {
  set_time_limit(10m)
  (pen, other, has_mixed_quirks) = (each(Farm.all), each(Farm.all), each(false, true))
  if other == pen { return }
  var flock = on_grid(pen, other, 1.55, has_mixed_quirks)
  expect (flock.sheep.size, strangers_in(pen, flock)) == (465 + 52, 52)
  expect strangers_left(pen, edit flock, Moor()) == 0
}

// Spreads some of a farm's ewes evenly over a pen's floor. Every fourth has a lamb beside her.
fn fill(edit flock: Flock, pen: Farm, farm: Farm, ewes: Size) {
  for k in 0..ewes {
    share = F64(k) / F64(ewes)
    (turn, radius) = (F64(k) * 2.4 + F64(Int(farm)), 20.0 * share.sqrt())
    flock.add_ewe(farm, farm.summit, pens.around(pen, turn, radius), share)
    if k % 4 == 0 {
      flock.add_lamb(flock.sheep.size - 1, pens.around(pen, turn + 0.05, radius), share)
    }
  }
}

test "sixteen ewes and four lambs get out from the back of a pen that has its own 500" {
  set_time_limit(10m)
  (pen, other) = (each(Farm.all), each(Farm.all))
  if other == pen { return }
  var flock = Flock()
  fill(edit flock, pen, pen, 400)
  for k in 0..16 {
    turn = tau / 2.0 + (F64(k) - 7.5) * 0.1
    flock.add_ewe(other, other.summit, pens.around(pen, turn, 19.0), F64(k) / 16.0)
    if k % 4 == 0 {
      flock.add_lamb(flock.sheep.size - 1, pens.around(pen, turn, 20.3), 0.5)
    }
  }

  expect (flock.sheep.size, strangers_in(pen, flock)) == (520, 20)
  expect strangers_left(pen, edit flock, Moor()) == 0
}

test "a pen that has the whole moor's sheep in it is left with its own" {
  set_time_limit(10m)
  pen = each(Farm.all)
  var flock = Flock()
  for farm in Farm.all { fill(edit flock, pen, farm, 400) }
  expect strangers_in(pen, flock) == 2000
  expect strangers_left(pen, edit flock, Moor()) == 0
}

// A stranger is a ewe, or a lamb whose mother is in one of these places.
type Mother = beside_it | outside_gate | at_home | in_own_pen

test "any calm strangers get out of any pen within two minutes, however it's filled" (
  pen: Farm,
  spare_places: u8,
  mothers: List<Mother?>,
  seed: Int,
) {
  set_time_limit(10m)
  var flock = Flock(), rng = random.new(seed)
  fill(edit flock, pen, pen, 400 - Int(spare_places))
  for mother in mothers {
    farm = Farm.all[(Int(pen) + 1 + rng.below(4)) % 5]
    (turn, radius) = (rng.float() * tau, rng.float().sqrt() * 20.5)
    ewe_at = match mother else :beside_it {
      :beside_it => pens.around(pen, turn + 0.05, radius)
      :outside_gate => pens.outside_gate(pen, 1.0 + radius)
      :at_home => farm.summit
      :in_own_pen => pens.around(farm, turn, radius)
    }

    flock.add_ewe(farm, farm.summit, ewe_at, rng.float())
    if mother is not none {
      flock.add_lamb(flock.sheep.size - 1, pens.around(pen, turn, radius), rng.float())
    }
  }

  expect strangers_left(pen, edit flock, Moor()) == 0
}
