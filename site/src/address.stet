// An address that ends in ?hour=17&ewes=40 gives a late start and a small flock. A number that's
// missing or out of range is passed over.
import router
import ./rules/dawn { EweCount, ewes_per_farm }
import ./rules/day { Hour, sunrise }

pub fn first_hour() -> Hour { Hour.of(number("hour") else sunrise) else sunrise }

pub fn ewes_each() -> EweCount {
  EweCount.of(number("ewes") else ewes_per_farm) else ewes_per_farm
}

fn number(name: Str) -> Int? { (try router.query(name)).to_int() }
