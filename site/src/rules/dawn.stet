// How the sheep are found at dawn: all over the moor, in loose droves of every color.
import math { tau }
import random { Rng }
import ./farms { Farm }
import ./flock { Flock }
import ./moor { Moor }
import ./pens
import ./point { Point, at, direction, moor_height, moor_width }
import ./steering { slope_radius }
import ./walls

// Every fourth ewe has a lamb, which makes 500 sheep for each farm.
pub const ewes_per_farm = 400

// A pen has room for no more.
pub type EweCount = Int where 1 <= it <= ewes_per_farm

const drove_count = 46
const drove_radius = 19.0

// How many sheep a farm has, with its lambs.
pub spec fn sheep_each(ewes: Int) -> Int { ewes + (ewes + 3) / 4 }

spec fn number_of(farm: Farm, flock: Flock) -> Int {
  flock.sheep.count(one => one.birth.farm == farm)
}

pub fn scatter(moor: Moor, seed: Int, ewes_each: EweCount = ewes_per_farm) -> Flock {
  claim every farm: Farm { number_of(farm, result) == sheep_each(ewes_each) }

  var rng = random.new(seed), flock = Flock()
  middle = at(F64(moor_width) / 2.0, F64(moor_height) / 2.0)
  droves = List.filled_by(drove_count, _ => open_ground_near(moor, middle, 190.0, edit rng))
  for number in 0..ewes_each {
    for turn, farm in Farm.all {
      invariant every other: Farm {
        number_of(other, flock) == sheep_each(if Int(other) < turn { number + 1 } else { number })
      }

      place = open_ground_near(moor, droves[rng.below(drove_count)], drove_radius, edit rng)
      patch = open_ground_near(moor, farm.summit, F64(slope_radius) - 5.0, edit rng)
      flock.add_ewe(farm, patch, place, rng.float())
      if number % 4 == 0 {
        flock.add_lamb(
          flock.sheep.size - 1,
          open_ground_near(moor, place, 2.0, edit rng),
          rng.float(),
        )
      }
    }
  }

  flock
}

// There has to be some open ground within the radius.
fn open_ground_near(moor: Moor, center: Point, radius: F64, edit rng: Rng) -> Point {
  loop {
    place =
      Point.near(center.meters() + direction(rng.float() * tau) * (rng.float().sqrt() * radius))
    is_by_pen = Farm.all.any(farm => place.is_within(24, farm.pen) or pens.is_at_gate(farm, place))
    if moor.is_walkable(place) and not is_by_pen { return place }
  }
}
