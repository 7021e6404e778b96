// One sheep, and what becomes of her in one tick.
import ./body { Body }
import ./brace { Brace, Name }
import ./crowd { Company }
import ./dog { Dog }
import ./farms { Farm }
import ./mind { Fear, Intent, Threat, fright }
import ./moor { Moor }
import ./pace { ticks_per_second }
import ./pens
import ./point { Point, direction }
import ./steering
import ./walls { stand_between }

// For this long after a fright, a sheep makes for home without stopping to graze.
const longest_unrest = 35 * ticks_per_second

// `patch` is her own part of her farm's slopes. `mother` is a lamb's mother's number in the flock,
// and is none for a ewe. `quirk` runs from 0.0 to 1.0, and makes her a little unlike the rest.
pub data Birth { farm: Farm, patch: Point, mother: Size? = none, quirk: F64 = 0.5 }

// An angle of her own, in radians, which she faces at dawn and her wandering starts from. It winds
// round over a hundred times, so sheep whose quirks are alike still point different ways.
pub fn Birth.whim_angle(self) -> F64 { @quirk * 700.0 }

pub data Sheep {
  birth: Birth,
  body: Body,
  fear: Fear = 0,
  intent: Intent = :go_home,
  unrest_ticks: u16 = 0,
}

pub fn Sheep.new(birth: Birth, at: Point) -> Sheep {
  body = Body(at, if birth.mother is none { 0.95 } else { 0.6 })
  Sheep { birth, body: Body { ..body, heading: direction(birth.whim_angle()) } }
}

pub fn Sheep.is_lamb(self) -> Bool { @birth.mother is not none }
pub fn Sheep.is_frightened(self) -> Bool { @fear >= fright }
pub fn Sheep.is_in_own_pen(self) -> Bool { pens.holds(@birth.farm, @body.at) }

// `mother` is where a lamb's mother stands, whether or not it can see her. `seconds` is the time.
pub fn Sheep.next(
  self,
  moor: Moor,
  dogs: Brace<Dog>,
  mother: Point?,
  company: Company,
  seconds: F64,
) -> Sheep {
  claim identical(result.birth, @birth)
  claim result.body.at == @body.at or not stand_between(moor.walls, @body.at, result.body.at)
  claim if @is_in_own_pen() and not @is_lamb() { result.is_in_own_pen() }

  // With a wall in the way of one dog, she does exactly what she'd do if there were only the other.
  claim every name: Name {
    if stand_between(moor.walls, @body.at, dogs.of(name).at) {
      identical(result, @next_with(moor, dogs.of(name.other()), mother, company, seconds))
    }
  }

  claim if result.fear > @fear or result.intent is :flee(_) | :flee_both(_, _) {
    any name: Name { not stand_between(moor.walls, @body.at, dogs.of(name).at) }
  }

  claim every name: Name {
    if @body.at.is_within(dogs.of(name).stance.reach, dogs.of(name).at)
        and not stand_between(moor.walls, @body.at, dogs.of(name).at) {
      result.is_frightened()
    }
  }

  claim if mother is some(place) {
    (result.intent == :follow_mother(place)) == not stand_between(moor.walls, @body.at, place)
  }

  from_cap = mind.look_for_dog(moor.walls, @body.at, dogs.cap)
  from_tweed = mind.look_for_dog(moor.walls, @body.at, dogs.tweed)
  @reacting(moor, from_cap, from_tweed, mother, company, seconds)
}

// What she'd do on a moor that had just one dog, or none.
pub spec fn Sheep.next_with(
  self,
  moor: Moor,
  only_dog: Dog?,
  mother: Point?,
  company: Company,
  seconds: F64,
) -> Sheep {
  threat = if only_dog is some(dog) { mind.look_for_dog(moor.walls, @body.at, dog) } else { none }
  @reacting(moor, threat, none, mother, company, seconds)
}

fn Sheep.reacting(
  self,
  moor: Moor,
  one: Threat?,
  other: Threat?,
  mother: Point?,
  company: Company,
  seconds: F64,
) -> Sheep {
  seen_mother = mind.look_for_mother(moor.walls, @body.at, mother)
  fear = mind.next_fear(@fear, mind.harder(one, other))
  is_at_own_pen = @is_in_own_pen() or pens.is_at_gate(@birth.farm, @body.at)
  var sheep = Sheep {
    ..self,
    fear,
    intent: mind.decide(seen_mother, one, other, fear >= fright, is_at_own_pen),
    unrest_ticks: if fear >= fright { longest_unrest } else { max(@unrest_ticks, 1) - 1 },
  }

  sheep.walk(moor, company, seconds)
  sheep
}

// The shepherd at each gate turns back the farm's own ewes. Lambs and strangers come and go, so no
// lamb is ever kept from its mother.
fn Sheep.walk(edit self, moor: Moor, company: Company, seconds: F64) {
  wanted = steering.wanted_velocity(self, moor, company, seconds)
  moved = @body.moved(moor.walls, wanted, steering.jostling(self, company, wanted))
  is_turned_back = not @is_lamb() and @is_in_own_pen() and not pens.holds(@birth.farm, moved.at)
  @body = if is_turned_back { @body.halted() } else { moved }
}
