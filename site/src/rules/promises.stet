// What a tick promises about things as they were `before` it and are `after` it. `Day.step` claims
// all of these, so they reach as far as the call that the page makes.
import ./brace { Brace }
import ./crowd
import ./dog { Dog }
import ./farms { Farm }
import ./mind
import ./moor { Moor }
import ./sheep { Sheep }
import ./tracks { Tracks, grid, wear_of }
import ./walls { stand_between }

// No sheep appears, goes missing or changes her farm.
pub spec fn every_sheep_is_kept(before: [Sheep], after: [Sheep]) -> Bool {
  after.size == before.size
    and every k, was in before { identical(after[k].birth, was.birth) }
    and every farm: Farm {
      after.count(one => one.birth.farm == farm) == before.count(one => one.birth.farm == farm)
    }
}

// None passes through a wall, and no ewe leaves her own pen.
pub spec fn walls_and_pens_hold(before: [Sheep], after: [Sheep], moor: Moor) -> Bool {
  every k, was in before {
    (from, to) = (was.body.at, after[k].body.at)
    after[k].body.was_at == from
      and (to == from or not stand_between(moor.walls, from, to))
      and if was.is_in_own_pen() and not was.is_lamb() { after[k].is_in_own_pen() }
  }
}

// What would become of one sheep on a moor that had just one dog, or none. This isn't given any
// other, so he can't reach her through her neighbors either.
spec fn with_only(dog: Dog?, before: [Sheep], k: Int, moor: Moor, seconds: F64) -> Sheep {
  mother = if before[k].birth.mother is some(number) { before.get(number)?.body.at } else { none }
  is_frightened = before.map(one => one.is_frightened())
  company = crowd.company_of(before.map(one => one.body), is_frightened, moor.sight)
  before[k].next_with(moor, dog, mother, company[k], seconds)
}

spec fn minds(one: Sheep, moor: Moor, dog: Dog) -> Bool {
  one.body.at.is_within(dog.stance.reach, dog.at)
    and not stand_between(moor.walls, one.body.at, dog.at)
}

// If a dog is behind a wall or out of reach, she does exactly what she'd do without him, even as
// she flees from the other. If both are, she neither runs nor grows more afraid.
pub spec fn an_unseen_dog_changes_nothing(
  before: [Sheep],
  after: [Sheep],
  moor: Moor,
  dogs: Brace<Dog>,
  seconds: F64,
) -> Bool {
  every k, was in before {
    match (minds(was, moor, dogs.cap), minds(was, moor, dogs.tweed)) {
      (true, true) => true
      (true, false) => identical(after[k], with_only(dogs.cap, before, k, moor, seconds))
      (false, true) => identical(after[k], with_only(dogs.tweed, before, k, moor, seconds))
      (false, false) => identical(after[k], with_only(none, before, k, moor, seconds))
        and after[k].fear <= was.fear
        and after[k].intent is not (:flee(_) | :flee_both(_, _))
    }
  }
}

// If she minds either, she's frightened. She flees from where each one that she minds stands, and
// from no other, unless she has a mother to follow.
pub spec fn a_seen_dog_frightens(
  before: [Sheep],
  after: [Sheep],
  moor: Moor,
  dogs: Brace<Dog>,
) -> Bool {
  every k, was in before {
    (minds_cap, minds_tweed) = (minds(was, moor, dogs.cap), minds(was, moor, dogs.tweed))
    if minds_cap or minds_tweed {
      after[k].is_frightened() and match after[k].intent {
        :flee(threat) => minds_cap != minds_tweed
          and threat.at == (if minds_cap { dogs.cap.at } else { dogs.tweed.at })
        :flee_both(one, other) =>
          minds_cap and minds_tweed and one.at == dogs.cap.at and other.at == dogs.tweed.at
        :follow_mother(_) => sees_its_mother(was, before, moor)
        else => false
      }
    }
  }
}

spec fn fear_of(dog: Dog, one: Sheep, moor: Moor) -> Int {
  mind.next_fear(one.fear, mind.look_for_dog(moor.walls, one.body.at, dog))
}

// She's just as afraid as the worse of the two would have made her by himself.
pub spec fn two_dogs_frighten_as_the_harder_would(
  before: [Sheep],
  after: [Sheep],
  moor: Moor,
  dogs: Brace<Dog>,
) -> Bool {
  every k, was in before {
    after[k].fear == max(fear_of(dogs.cap, was, moor), fear_of(dogs.tweed, was, moor))
  }
}

spec fn sees_its_mother(one: Sheep, flock: [Sheep], moor: Moor) -> Bool {
  one.birth.mother is some(mother)
    and not stand_between(moor.walls, one.body.at, flock[mother].body.at)
}

// A lamb follows its own mother just when it can see her, and then neither dog alters its step.
pub spec fn lambs_follow_their_mothers(
  before: [Sheep],
  after: [Sheep],
  moor: Moor,
  seconds: F64,
) -> Bool {
  every k, was in before {
    if was.birth.mother is some(mother) and sees_its_mother(was, before, moor) {
      after[k].intent == :follow_mother(before[mother].body.at)
        and identical(after[k].body, with_only(none, before, k, moor, seconds).body)
    } else {
      after[k].intent is not :follow_mother(_)
    }
  }
}

pub spec fn each_step_onto_new_ground_leaves_a_print(after: Tracks, flock: [Sheep]) -> Bool {
  every one in flock {
    cell = grid.index_of(one.body.at)
    if cell != grid.index_of(one.body.was_at) { wear_of(after.marks[cell]) > 0 }
  }
}

pub spec fn only_trodden_ground_changes(before: Tracks, after: Tracks, flock: [Sheep]) -> Bool {
  every cell, mark in before.marks {
    after.marks[cell] == mark or any one in flock { grid.index_of(one.body.at) == cell }
  }
}
