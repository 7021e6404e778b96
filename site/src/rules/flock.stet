// All the sheep on the moor. Other modules can add a sheep or move the flock on by a tick, and
// can't change it in any other way.
import ./crowd
import ./dog { Dog }
import ./farms { Farm }
import ./moor { Moor }
import ./point { Point }
import ./sheep { Birth, Sheep }
import ./walls { stand_between }

pub type Flock { pub readonly sheep: List<Sheep> }
  // Every lamb's mother is a ewe of this flock, and of the same farm.
  claim every lamb in @sheep {
    if lamb.birth.mother is some(mother) {
      mother < @sheep.size
        and not @sheep[mother].is_lamb()
        and @sheep[mother].birth.farm == lamb.birth.farm
    }
  }

pub fn Flock.new() -> Flock { Flock { sheep: [] } }

pub fn Flock.add_ewe(edit self, farm: Farm, patch: Point, at: Point, quirk: F64) {
  @sheep.push(Sheep(Birth { farm, patch, quirk }, at))
}

pub fn Flock.add_lamb(edit self, mother: Size, at: Point, quirk: F64) {
  require mother < @sheep.size and not @sheep[mother].is_lamb()

  @sheep.push(Sheep(Birth { ..@sheep[mother].birth, mother, quirk }, at))
}

// Every sheep acts on where the others stood before the tick.
pub fn Flock.step(edit self, moor: Moor, dog: Dog, seconds: F64) {
  // No sheep appears, goes missing or changes her farm.
  claim @sheep.size == old @sheep.size
  claim every k, was in old @sheep { identical(@sheep[k].birth, was.birth) }
  claim every farm: Farm {
    @sheep.count(one => one.birth.farm == farm) == (old @sheep).count(one => one.birth.farm == farm)
  }

  // None passes through a wall, and no ewe leaves her own pen.
  claim every k, was in old @sheep {
    @sheep[k].body.at == was.body.at
      or not stand_between(moor.walls, was.body.at, @sheep[k].body.at)
  }

  claim every k, was in old @sheep {
    if was.is_in_own_pen() and not was.is_lamb() { @sheep[k].is_in_own_pen() }
  }

  // One who can't see the dog neither runs from him nor grows more afraid.
  claim every k, was in old @sheep {
    if stand_between(moor.walls, was.body.at, dog.at) {
      @sheep[k].fear <= was.fear and @sheep[k].intent is not :flee(_)
    }
  }

  // A lamb follows its own mother whenever it can see her, wherever the dog is.
  claim every k, was in old @sheep {
    if was.birth.mother is some(mother) {
      place = (old @sheep)[mother].body.at
      (@sheep[k].intent == :follow_mother(place))
        == not stand_between(moor.walls, was.body.at, place)
    }
  }

  company = crowd.company_of(@sheep.map(one => one.body), moor.sight)
  @sheep = List.filled_by(@sheep.size, k => {
    mother = @sheep[k].birth.mother.map(number => @sheep[number].body.at)
    @sheep[k].next(moor, dog, mother, company[k], seconds)
  })
}
