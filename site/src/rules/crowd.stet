// What each sheep feels of the others round her. She feels nothing of one who's behind a wall, or
// she'd be moved by a dog whom only the other can see.
import vectors { vec2 }
import ./body { Body }
import ./bunch { Bunch, Group }
import ./cells { Cells }
import ./farms { Farm }
import ./pens
import ./point { Easting, Point, Southing, Vector }
import ./sight { Sight }
import ./walls { stand_between }

// A calm sheep likes this many meters between herself and the next.
const elbow_room = 3

// A frightened one heeds the others who are within about this many meters.
const flock_reach = 13.0

const fine = Cells(3000)
const coarse = Cells(8000)

// `shove` points away from those who are touching her, and `elbow` from those who are merely close.
// `to_middle` leads to the middle of those who are nearby, and `flow` is their mean velocity.
pub data Company {
  shove: Vector = vec2(0.0, 0.0),
  elbow: Vector = vec2(0.0, 0.0),
  to_middle: Vector = vec2(0.0, 0.0),
  flow: Vector = vec2(0.0, 0.0),
}

// A sheep's `shove` and `elbow` as they're added up. A page would make a new Vector for each sum.
data Press { shove_x: F64 = 0.0, shove_y: F64 = 0.0, elbow_x: F64 = 0.0, elbow_y: F64 = 0.0 }

inline fn Press.add(edit self, away: Vector, shove: F64, elbow: F64) {
  @shove_x += away.x * shove
  @shove_y += away.y * shove
  @elbow_x += away.x * elbow
  @elbow_y += away.y * elbow
}

// A calm sheep has no use for `to_middle` and `flow`, and they're slow to work out. So only those
// who are already frightened get them.
pub fn company_of(bodies: [Body], is_frightened: [Bool], sight: Sight) -> List<Company> {
  claim result.size == bodies.size

  var presses = List.filled(bodies.size, Press {})
  feel_neighbors(bodies, sight, edit presses)
  var company = presses.map(press => Company {
    shove: vec2(press.shove_x, press.shove_y),
    elbow: vec2(press.elbow_x, press.elbow_y),
  })

  feel_flock(bodies, is_frightened, sight, edit company)
  company
}

// A sheep's place, and the sheep before her in her cell. These lie close together in memory.
data Link { x: Easting, y: Southing, earlier: i32 }

// Each sheep meets those who were put on the grid before her, so each pair meets once. The sheep in
// a cell form a chain, which starts at `latest` and ends at -1.
fn feel_neighbors(bodies: [Body], sight: Sight, edit presses: [Press]) {
  var latest = List.filled(fine.count(), i32(-1)), links = List<Link>()
  for one, body in bodies {
    fine.each_around(body.at, cell => {
      var other = latest[cell]
      while other >= 0 {
        Link { x, y, earlier } = links[other]
        if body.at.is_within(elbow_room, Point { x, y }) {
          press_apart(bodies, sight, edit presses, one, other)
        }

        other = earlier
      }
    })

    earlier = replace(edit latest[fine.index_of(body.at)], i32(one))
    links.push(Link { x: body.at.x, y: body.at.y, earlier })
  }
}

fn press_apart(bodies: [Body], sight: Sight, edit presses: [Press], one: Size, other: Size) {
  claim if stand_between(sight.walls, bodies[one].at, bodies[other].at) {
    identical(presses, old presses)
  }

  offset = bodies[other].at.to(bodies[one].at)
  if offset.length_squared() >= elbow_room * elbow_room { return }
  if not sight.is_clear(bodies[one].at, bodies[other].at) { return }

  // Two sheep on the very same spot have to part one way or another.
  distance = offset.length()
  away = if distance > 0.0 { offset / distance } else { vec2(1.0, 0.0) }
  shove = max(bodies[one].radius + bodies[other].radius - distance, 0.0)
  elbow = 1.0 - distance / elbow_room
  presses[one].add(away, shove, elbow)
  presses[other].add(away, -shove, -elbow)
}

fn feel_flock(bodies: [Body], is_frightened: [Bool], sight: Sight, edit company: [Company]) {
  for herd in herds_of(bodies, is_frightened, sight) {
    groups = herd.groups(bodies)
    for k in herd.members {
      if not is_frightened[k] { continue }
      nearby = herd.bunch_around(bodies[k].at, groups, sight)

      // She counts herself, unless she's been put right on top of a wall.
      if nearby.weight == 0.0 { continue }
      company[k].to_middle = nearby.middle() - bodies[k].at.meters()
      company[k].flow = nearby.flow()
    }
  }
}

// The numbers of some sheep who heed each other. If `all_see_all`, no wall is between any two.
data Herd { members: List<Size>, all_see_all: Bool = false }

// Those on the hill are one herd, and those in each pen are another, or they'd draw each other
// through the gate. A pen where all are calm is left out.
fn herds_of(bodies: [Body], is_frightened: [Bool], sight: Sight) -> List<Herd> {
  var on_hill = List<Size>(), in_pens = Farm.all.map(_ => List<Size>())
  for k, body in bodies {
    if pens.pen_at(body.at) is some(farm) { in_pens[Int(farm)].push(k) } else { on_hill.push(k) }
  }

  var herds: List<Herd> = [Herd { members: on_hill }]
  for members in take in_pens {
    if not members.any(k => is_frightened[k]) { continue }

    // In a crush against the wall, it would be slow for each to look at each of her neighbors.
    all_see_all = walls.are_all_in_sight(sight.walls, members.map(k => bodies[k].at))
    herds.push(Herd { members, all_see_all })
  }

  herds
}

// Its members in each of the coarse cells.
fn Herd.groups(self, bodies: [Body]) -> List<Group?> {
  var groups = List<Group?>.filled(coarse.count(), none)
  for k in @members {
    body = bodies[k]
    cell = coarse.index_of(body.at)
    if edit groups[cell] is some(group) { group.add(body) } else { groups[cell] = Group(body) }
  }

  groups
}

fn Herd.bunch_around(self, place: Point, groups: [Group?], sight: Sight) -> Bunch {
  var nearby = Bunch {}
  coarse.each_around(place, cell => {
    group = groups[cell] else return
    seen = if @all_see_all { group.whole } else { group.seen_from(place, sight) }
    if seen.weight == 0.0 { return }
    distance = (seen.middle() - place.meters()).length()
    nearby.add(seen, max(1.0 - (distance / flock_reach).powi(2), 0.0))
  })

  nearby
}
