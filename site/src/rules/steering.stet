// Turns what a sheep has decided into a velocity, in meters a second. Nothing here is told about
// the dogs, except through her intent.
import vectors { vec2 }
import ./crowd { Company }
import ./mind { Threat, terror }
import ./moor { Moor }
import ./pens
import ./point { Point, Vector, direction }
import ./sheep { Sheep }

// A farm's slopes reach this many meters from its summit.
pub const slope_radius = 38

pub const gallop = 12.0
const trot = 3.8
const amble = 1.7

// A crowd takes no more than this share of her pace from a stranger who's leaving a pen.
const worst_setback = 0.5

// A grazing sheep wants no pace at all, so a share is taken of a tenth of a meter a second at
// least.
const least_pace_squared = 0.01

pub fn wanted_velocity(sheep: Sheep, moor: Moor, company: Company, seconds: F64) -> Vector {
  match sheep.intent {
    :follow_mother(mother) => following(sheep, mother)
    :flee(threat) => fleeing(sheep, threat) + crowding(sheep, company) + answering_call(sheep)
    :flee_both(one, other) =>
      fleeing_both(sheep, one, other) + crowding(sheep, company) + answering_call(sheep)
    :huddle => crowding(sheep, company) + answering_call(sheep)
    :settle => settling(sheep)
    :go_home => homing(sheep, moor, seconds)
  }
}

// A frightened sheep gives up her elbow room, and only minds being squashed. One who's going home
// steps to the right of anyone in her way, so that two streams can pass without jamming.
pub fn jostling(sheep: Sheep, company: Company, wanted: Vector) -> Vector {
  push = at_most(company.shove * 10.0, gallop) + match sheep.intent {
    :go_home => company.elbow * 0.6 + sidestep(sheep.body.velocity, wanted)
    :settle => company.elbow * 0.6
    :follow_mother(_) | :flee(_) | :flee_both(_, _) | :huddle => vec2(0.0, 0.0)
  }

  if sheep.intent is :go_home { shouldering(sheep.body.at, push, wanted) } else { push }
}

// A full pen has no room to step round anyone, and could push back as hard as she walks. So a
// stranger shoulders through. The others can turn her aside or slow her, but they can't stop her.
fn shouldering(here: Point, push: Vector, wanted: Vector) -> Vector {
  setback = -share_of(wanted, push)
  if setback <= worst_setback or pens.pen_at(here) is none { return push }
  push + wanted * (setback - worst_setback)
}

fn sidestep(velocity: Vector, wanted: Vector) -> Vector {
  headway = share_of(wanted, velocity)
  wanted.perpendicular() * (1.0 - headway * 1.5).clamp(0.0, 1.0)
}

// How much of the velocity that she wants another one makes up: 1.0 if it's all of it, and less
// than 0.0 if it's against her.
fn share_of(wanted: Vector, velocity: Vector) -> F64 {
  velocity.dot(wanted) / max(wanted.length_squared(), least_pace_squared)
}

fn following(lamb: Sheep, mother: Point) -> Vector {
  way = lamb.body.at.to(mother)
  way.normalize_or_zero() * ((way.length() - 2.0) * 3.0).clamp(0.0, gallop)
}

fn fleeing(sheep: Sheep, threat: Threat) -> Vector {
  threat.at.to(sheep.body.at).normalize_or_zero() * (0.6 + 6.0 * F64(threat.pressure) / F64(terror))
}

// Their pushes add up, so equal and opposite ones cancel. But she goes no faster than the harder
// one alone would send her.
fn fleeing_both(sheep: Sheep, one: Threat, other: Threat) -> Vector {
  (from_one, from_other) = (fleeing(sheep, one), fleeing(sheep, other))
  at_most(from_one + from_other, max(from_one.length(), from_other.length()))
}

// She makes for the middle of her neighbors, and runs the way that they're running.
fn crowding(sheep: Sheep, company: Company) -> Vector {
  panic = F64(sheep.fear) / F64(terror)
  at_most(company.to_middle * 1.6, 2.0 + 1.5 * panic) + company.flow * 0.55
}

// Her own shepherd's call draws a frightened sheep to the gate, if she's in front of it.
fn answering_call(sheep: Sheep) -> Vector {
  (farm, here) = (sheep.birth.farm, sheep.body.at)
  if sheep.is_in_own_pen() or pens.is_at_gate(farm, here) { return settling(sheep) }
  if not here.is_within(20, pens.outside_gate(farm, 12.0)) { return vec2(0.0, 0.0) }
  here.to(pens.outside_gate(farm, 3.0)).normalize_or_zero() * trot
}

// She trots in through the gate, and slows as she gets far enough in to leave it free.
fn settling(sheep: Sheep) -> Vector {
  farm = sheep.birth.farm
  (outward, from_middle) = (direction(farm.gate_angle), farm.pen.to(sheep.body.at))
  depth = from_middle.dot(outward)
  aim = if sheep.is_in_own_pen() { -outward } else { outward * (depth - 7.0) - from_middle }
  aim.normalize_or_zero() * (trot * (depth / 14.0 - 0.3).clamp(0.0, 1.3))
}

fn homing(sheep: Sheep, moor: Moor, seconds: F64) -> Vector {
  (birth, here) = (sheep.birth, sheep.body.at)
  whim = direction(birth.whim_angle() + seconds * (birth.quirk - 0.5) * 0.5)
  way = if here.is_within(slope_radius, birth.farm.summit) {
    at_most((here.to(birth.patch) + whim * 4.0) * 0.12, 1.0)
  } else {
    moor.way_home(birth.farm, here) + whim * 0.2
  }

  way * (homing_speed(sheep, seconds) * (0.9 + 0.2 * birth.quirk))
}

// An undisturbed sheep walks a little and then grazes for longer, at much the same times as those
// of her own farm who are near her. There's nothing to stay for in another farm's pen.
fn homing_speed(sheep: Sheep, seconds: F64) -> F64 {
  if sheep.unrest_ticks > 0 or pens.pen_at(sheep.body.at) is not none { return trot }
  place = sheep.body.at.meters()
  rhythm = seconds * 0.4
    + F64(Int(sheep.birth.farm)) * 1.26
    + (place.x + place.y) * 0.03
    + sheep.birth.quirk * 2.0
  amble * (rhythm.sin() * 3.0 - 0.9).clamp(0.0, 1.0)
}

fn at_most(vector: Vector, length: F64) -> Vector {
  if vector.length_squared() <= length * length {
    vector
  } else {
    vector * (length / vector.length())
  }
}
