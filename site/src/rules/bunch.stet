// The sheep in one square of the moor, summed up so that a neighbor can heed them all at once.
import vectors { vec2 }
import ./body { Body }
import ./line { Bounds }
import ./point { Point, Vector }
import ./sight { Sight }
import ./walls { stand_between }

// The sums of some sheep's places and velocities. A page would make a new Vector for each sum.
pub data Bunch {
  weight: F64 = 0.0,
  x: F64 = 0.0,
  y: F64 = 0.0,
  velocity_x: F64 = 0.0,
  velocity_y: F64 = 0.0,
}

pub fn Bunch.middle(self) -> Vector { vec2(@x, @y) / @weight }
pub fn Bunch.flow(self) -> Vector { vec2(@velocity_x, @velocity_y) / @weight }

fn Bunch.and_one(self, body: Body) -> Bunch {
  place = body.at.meters()
  Bunch {
    weight: @weight + 1.0,
    x: @x + place.x,
    y: @y + place.y,
    velocity_x: @velocity_x + body.velocity.x,
    velocity_y: @velocity_y + body.velocity.y,
  }
}

pub fn Bunch.add(edit self, other: Bunch, share: F64) {
  @weight += other.weight * share
  @x += other.x * share
  @y += other.y * share
  @velocity_x += other.velocity_x * share
  @velocity_y += other.velocity_y * share
}

spec fn bunch_of(bodies: [Body]) -> Bunch {
  last = bodies.last() else return Bunch {}
  bunch_of(bodies[..bodies.size - 1]).and_one(last)
}

pub type Group { members: List<Body>, bounds: Bounds, pub readonly whole: Bunch }
  claim every member in @members { @bounds.holds(member.at) }
  claim identical(@whole, bunch_of(@members))

pub fn Group.new(first: Body) -> Group {
  Group { members: [first], bounds: Bounds.of(first.at), whole: Bunch {}.and_one(first) }
}

pub fn Group.add(edit self, body: Body) {
  @members.push(body)
  @bounds = @bounds.joined(Bounds.of(body.at))
  @whole = @whole.and_one(body)
}

// Those who can be seen from a place. They're only looked at one by one if a wall runs close by.
pub fn Group.seen_from(self, eye: Point, sight: Sight) -> Bunch {
  claim identical(
    result,
    bunch_of(@members.filter(one => not stand_between(sight.walls, eye, one.at))),
  )

  if sight.is_in_plain_view(eye, @bounds) { return @whole }
  var seen = Bunch {}
  for member in @members {
    if sight.is_clear(eye, member.at) { seen = seen.and_one(member) }
  }

  seen
}
