// The count. It's taken afresh from where the sheep stand, so it can't drift from the truth.
import ./farms { Farm }
import ./pens
import ./sheep { Sheep }

// One farm's sheep. Those `astray` are in another farm's pen.
pub data Count { on_hill: Size = 0, penned: Size = 0, astray: Size = 0 }

pub fn Count.total(self) -> Int { @on_hill + @penned + @astray }

spec fn is_on_hill(one: Sheep) -> Bool {
  every farm: Farm { not pens.holds(farm, one.body.at) }
}

pub fn count(sheep: [Sheep], farm: Farm) -> Count {
  claim result.total() == sheep.count(one => one.birth.farm == farm)
  claim result.on_hill == sheep.count(one => one.birth.farm == farm and is_on_hill(one))
  claim result.penned
    == sheep.count(one => one.birth.farm == farm and pens.holds(farm, one.body.at))

  var found = Count {}
  for one in sheep {
    if one.birth.farm != farm { continue }
    match pens.pen_at(one.body.at) {
      none => found.on_hill += 1
      some(owner) if owner == farm => found.penned += 1
      some(_) => found.astray += 1
    }
  }

  found
}

// Each farm's count, in the order of `Farm.all`. No sheep is missed, and none is counted twice.
pub fn count_all(sheep: [Sheep]) -> List<Count> {
  claim result.size == Farm.all.size
  claim every farm: Farm { result[Int(farm)] == count(sheep, farm) }
  claim result.sum(found => found.total()) == sheep.size

  Farm.all.map(farm => count(sheep, farm))
}
