// What a tick promises about things as they were `before` it and are `after` it. `Day.step` claims
// all of these, so they reach as far as the call that the page makes.
import ./crowd
import ./dog { Dog }
import ./farms { Farm }
import ./moor { Moor }
import ./sheep { Sheep }
import ./tracks { Tracks, grid, wear_of }
import ./walls { stand_between }

// No sheep appears, goes missing or changes her farm.
pub spec fn every_sheep_is_kept(before: [Sheep], after: [Sheep]) -> Bool {
  after.size == before.size
    and every k, was in before { identical(after[k].birth, was.birth) }
    and every farm: Farm {
      after.count(one => one.birth.farm == farm) == before.count(one => one.birth.farm == farm)
    }
}

// None passes through a wall, and no ewe leaves her own pen.
pub spec fn walls_and_pens_hold(before: [Sheep], after: [Sheep], moor: Moor) -> Bool {
  every k, was in before {
    (from, to) = (was.body.at, after[k].body.at)
    after[k].body.was_at == from
      and (to == from or not stand_between(moor.walls, from, to))
      and if was.is_in_own_pen() and not was.is_lamb() { after[k].is_in_own_pen() }
  }
}

// What would become of one sheep on a moor that had no dog. This isn't given one, so he can't reach
// her through her neighbors either.
spec fn with_no_dog(before: [Sheep], k: Int, moor: Moor, seconds: F64) -> Sheep {
  mother = if before[k].birth.mother is some(number) { before.get(number)?.body.at } else { none }
  is_frightened = before.map(one => one.is_frightened())
  company = crowd.company_of(before.map(one => one.body), is_frightened, moor.sight)
  before[k].next_with_no_dog(moor, mother, company[k], seconds)
}

spec fn minds(one: Sheep, moor: Moor, dog: Dog) -> Bool {
  one.body.at.is_within(dog.stance.reach, dog.at)
    and not stand_between(moor.walls, one.body.at, dog.at)
}

// If the dog is behind a wall or out of reach, she does exactly what she'd do without him. So she
// neither runs from him nor grows more afraid.
pub spec fn an_unseen_dog_changes_nothing(
  before: [Sheep],
  after: [Sheep],
  moor: Moor,
  dog: Dog,
  seconds: F64,
) -> Bool {
  every k, was in before {
    if not minds(was, moor, dog) {
      identical(after[k], with_no_dog(before, k, moor, seconds))
        and after[k].fear <= was.fear
        and after[k].intent is not :flee(_)
    }
  }
}

// Otherwise she's frightened, and flees from where he stands, unless she has a mother to follow.
pub spec fn a_seen_dog_frightens(before: [Sheep], after: [Sheep], moor: Moor, dog: Dog) -> Bool {
  every k, was in before {
    if minds(was, moor, dog) {
      after[k].is_frightened() and match after[k].intent {
        :flee(threat) => threat.at == dog.at
        :follow_mother(_) => sees_its_mother(was, before, moor)
        else => false
      }
    }
  }
}

spec fn sees_its_mother(one: Sheep, flock: [Sheep], moor: Moor) -> Bool {
  one.birth.mother is some(mother)
    and not stand_between(moor.walls, one.body.at, flock[mother].body.at)
}

// A lamb follows its own mother just when it can see her, and then the dog doesn't alter its step.
pub spec fn lambs_follow_their_mothers(
  before: [Sheep],
  after: [Sheep],
  moor: Moor,
  seconds: F64,
) -> Bool {
  every k, was in before {
    if was.birth.mother is some(mother) and sees_its_mother(was, before, moor) {
      after[k].intent == :follow_mother(before[mother].body.at)
        and identical(after[k].body, with_no_dog(before, k, moor, seconds).body)
    } else {
      after[k].intent is not :follow_mother(_)
    }
  }
}

pub spec fn each_step_onto_new_ground_leaves_a_print(after: Tracks, flock: [Sheep]) -> Bool {
  every one in flock {
    cell = grid.index_of(one.body.at)
    if cell != grid.index_of(one.body.was_at) { wear_of(after.marks[cell]) > 0 }
  }
}

pub spec fn only_trodden_ground_changes(before: Tracks, after: Tracks, flock: [Sheep]) -> Bool {
  every cell, mark in before.marks {
    after.marks[cell] == mark or any one in flock { grid.index_of(one.body.at) == cell }
  }
}
