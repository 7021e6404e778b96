// All the sheep on the moor. Other modules can add a sheep or move the flock on by a tick, and
// can't change it in any other way.
import ./brace { Brace }
import ./crowd
import ./dog { Dog }
import ./farms { Farm }
import ./moor { Moor }
import ./point { Point }
import ./promises
import ./sheep { Birth, Sheep }

pub type Flock { pub readonly sheep: List<Sheep> }
  // Every lamb's mother is a ewe of this flock, and of the same farm.
  claim every lamb in @sheep {
    if lamb.birth.mother is some(mother) {
      mother < @sheep.size
        and not @sheep[mother].is_lamb()
        and @sheep[mother].birth.farm == lamb.birth.farm
    }
  }

pub fn Flock.new() -> Flock { Flock { sheep: [] } }

pub fn Flock.add_ewe(edit self, farm: Farm, patch: Point, at: Point, quirk: F64) {
  @sheep.push(Sheep(Birth { farm, patch, quirk }, at))
}

pub fn Flock.add_lamb(edit self, mother: Size, at: Point, quirk: F64) {
  require mother < @sheep.size and not @sheep[mother].is_lamb()

  @sheep.push(Sheep(Birth { ..@sheep[mother].birth, mother, quirk }, at))
}

// Every sheep acts on where the others stood before the tick.
pub fn Flock.step(edit self, moor: Moor, dogs: Brace<Dog>, seconds: F64) {
  claim promises.every_sheep_is_kept(old @sheep, @sheep)
  claim promises.walls_and_pens_hold(old @sheep, @sheep, moor)
  claim promises.an_unseen_dog_changes_nothing(old @sheep, @sheep, moor, dogs, seconds)
  claim promises.a_seen_dog_frightens(old @sheep, @sheep, moor, dogs)
  claim promises.two_dogs_frighten_as_the_harder_would(old @sheep, @sheep, moor, dogs)
  claim promises.lambs_follow_their_mothers(old @sheep, @sheep, moor, seconds)

  is_frightened = @sheep.map(one => one.is_frightened())
  company = crowd.company_of(@sheep.map(one => one.body), is_frightened, moor.sight)
  @sheep = List.filled_by(@sheep.size, k => {
    mother = @sheep[k].birth.mother.map(number => @sheep[number].body.at)
    @sheep[k].next(moor, dogs, mother, company[k], seconds)
  })
}
