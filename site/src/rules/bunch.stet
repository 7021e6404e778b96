// The sheep in one square of the moor, summed up so that a neighbor can heed them all at once.
import vectors { vec2 }
import ./body { Body }
import ./line { Bounds }
import ./point { Point, Vector }
import ./sight { Sight }
import ./walls { stand_between }

// The sums of some sheep's places and velocities.
pub data Bunch {
  weight: F64 = 0.0,
  places: Vector = vec2(0.0, 0.0),
  velocities: Vector = vec2(0.0, 0.0),
}

fn Bunch.and_one(self, body: Body) -> Bunch {
  Bunch {
    weight: @weight + 1.0,
    places: @places + body.at.meters(),
    velocities: @velocities + body.velocity,
  }
}

pub fn Bunch.add(edit self, other: Bunch, share: F64) {
  @weight += other.weight * share
  @places += other.places * share
  @velocities += other.velocities * share
}

spec fn bunch_of(bodies: [Body]) -> Bunch {
  last = bodies.last() else return Bunch {}
  bunch_of(bodies[..bodies.size - 1]).and_one(last)
}

pub type Group { members: List<Body>, bounds: Bounds, pub readonly whole: Bunch }
  claim every member in @members { @bounds.holds(member.at) }
  claim identical(@whole, bunch_of(@members))

pub fn Group.new(first: Body) -> Group {
  Group { members: [first], bounds: Bounds.of(first.at), whole: Bunch {}.and_one(first) }
}

pub fn Group.add(edit self, body: Body) {
  @members.push(body)
  @bounds = @bounds.joined(Bounds.of(body.at))
  @whole = @whole.and_one(body)
}

// Those who can be seen from a place. They're only looked at one by one if a wall runs close by.
pub fn Group.seen_from(self, eye: Point, sight: Sight) -> Bunch {
  claim identical(
    result,
    bunch_of(@members.filter(one => not stand_between(sight.walls, eye, one.at))),
  )

  if sight.is_in_plain_view(eye, @bounds) { return @whole }
  var seen = Bunch {}
  for member in @members {
    if sight.is_clear(eye, member.at) { seen = seen.and_one(member) }
  }

  seen
}
