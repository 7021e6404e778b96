// How the sheep turn to watch a dog, and back again. This is kept apart from the Day, and only
// reads it, so a look can't change a step, a count or a track.
import math { pi }
import vectors { vec2 }
import ./body { Body }
import ./brace { Brace }
import ./dog { Dog }
import ./pace { ticks_per_second }
import ./point { Point, Vector, direction }
import ./sheep { Sheep }
import ./walls { Wall }
import ./watching { dog_watched_by }

// She turns right about in this many ticks, which is far faster than a dog can go round her.
const half_turn_ticks = 12
const turn_per_tick: Vector = direction(pi / F64(half_turn_ticks))
const attention_per_tick = 0.125

type IdleTicks = Int where 0 <= it <= half_turn_ticks

// `attention` runs from 0.0 as she grazes to 1.0 as she stares.
data Pose { facing: Vector, attention: F64 }

// A sheep's pose at each end of a tick. `turn` is the rotation from her heading to the way that she
// now faces, and `idle_ticks` is how long it is since she watched a dog.
pub type Look { was: Pose, now: Pose, turn: Vector, idle_ticks: IdleTicks }

// `progress` runs from 0.0 at one tick to 1.0 at the next.
pub fn Look.facing_at(self, progress: F64) -> Vector {
  @was.facing.mix(@now.facing, progress).normalize_or_zero()
}

pub fn Look.attention_at(self, progress: F64) -> F64 {
  @was.attention + (@now.attention - @was.attention) * progress
}

// There's an entry for each sheep of the flock. It's none unless she's watching or turning back.
pub type Looks { pub readonly each: List<Look?> }

pub fn Looks.new(flock: [Sheep]) -> Looks { Looks { each: List.filled(flock.size, none) } }

// Call this after each tick, with the sheep and the dogs as they then stand.
pub fn Looks.step(edit self, flock: [Sheep], stone: [Wall], dogs: Brace<Dog>) {
  require flock.size == @each.size
  claim @each.size == flock.size
  claim every k, one in flock {
    keeps_time((old @each)[k], @each[k], dog_watched_by(one, stone, dogs) is not none)
  }

  @each = List.filled_by(flock.size, k => match dog_watched_by(flock[k], stone, dogs) {
    some(name) => some(watching(@each[k], flock[k].body, dogs.of(name).at))
    none => turning_back(@each[k], flock[k].body)
  })
}

// Only a dog to watch starts a look. Without one it runs down at each tick, and ends within a
// second.
spec fn keeps_time(before: Look?, after: Look?, has_dog: Bool) -> Bool {
  match after {
    none => not has_dog
    some(look) if has_dog => look.idle_ticks == 0
    some(look) => before is some(was)
      and was.idle_ticks < look.idle_ticks
      and look.idle_ticks < ticks_per_second
  }
}

fn watching(last: Look?, body: Body, dog: Point) -> Look {
  was = last?.now else Pose { facing: body.heading, attention: 0.0 }
  facing = turned_toward(was.facing, body.at.to(dog).normalize() else was.facing)
  Look {
    was,
    now: Pose { facing, attention: min(was.attention + attention_per_tick, 1.0) },
    turn: vec2(body.heading.dot(facing), body.heading.cross(facing)),
    idle_ticks: 0,
  }
}

// She undoes her turn, and doesn't chase her heading, so she's done in time however that swings.
fn turning_back(last: Look?, body: Body) -> Look? {
  look = try last
  if look.idle_ticks == half_turn_ticks { return none }
  turn = turned_toward(look.turn, vec2(1.0, 0.0))
  Look {
    was: Pose { ..look.now, facing: body.heading.rotate(look.turn) },
    now: Pose {
      facing: body.heading.rotate(turn),
      attention: max(look.now.attention - attention_per_tick, 0.0),
    },
    turn,
    idle_ticks: look.idle_ticks + 1,
  }
}

// Goes the shorter way round, as far as one tick allows. Both have a length of 1.
fn turned_toward(from: Vector, to: Vector) -> Vector {
  if from.dot(to) >= turn_per_tick.x { return to }
  sine = if from.cross(to) < 0.0 { -turn_per_tick.y } else { turn_per_tick.y }
  from.rotate(vec2(turn_per_tick.x, sine))
}
