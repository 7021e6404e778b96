// What each sheep feels of the others round her.
import vectors { vec2 }
import ./body { Body }
import ./cells { Cells }
import ./pens
import ./point { Point, Vector }

// A calm sheep likes this many meters between herself and the next.
const elbow_room = 3.0

// A frightened one heeds the others who are within about this many meters.
const flock_reach = 13.0

const fine = Cells(3000)
const coarse = Cells(8000)

// `shove` points away from those who are touching her, and `elbow` from those who are merely close.
// `to_middle` leads to the middle of those who are nearby, and `flow` is their mean velocity.
pub data Company {
  shove: Vector = vec2(0.0, 0.0),
  elbow: Vector = vec2(0.0, 0.0),
  to_middle: Vector = vec2(0.0, 0.0),
  flow: Vector = vec2(0.0, 0.0),
}

// The sums of some sheep's places and velocities.
data Bunch {
  weight: F64 = 0.0,
  places: Vector = vec2(0.0, 0.0),
  velocities: Vector = vec2(0.0, 0.0),
}

pub fn company_of(bodies: [Body]) -> List<Company> {
  var company = List.filled(bodies.size, Company {})
  feel_neighbors(bodies, edit company)
  feel_flock(bodies, edit company)
  company
}

// Each sheep meets those who were put on the grid before her, so each pair meets once. The sheep in
// a cell form a chain, which starts at `latest` and ends at -1.
fn feel_neighbors(bodies: [Body], edit company: [Company]) {
  var latest = List.filled(fine.count(), i32(-1)), earlier = List.filled(bodies.size, i32(-1))
  for one, body in bodies {
    fine.each_around(body.at, cell => {
      var other = latest[cell]
      while other >= 0 {
        press_apart(bodies, edit company, one, other)
        other = earlier[other]
      }
    })

    earlier[one] = replace(edit latest[fine.index_of(body.at)], i32(one))
  }
}

fn press_apart(bodies: [Body], edit company: [Company], one: Size, other: Size) {
  offset = bodies[other].at.to(bodies[one].at)
  if offset.length_squared() >= elbow_room * elbow_room { return }

  // Two sheep on the very same spot have to part one way or another.
  distance = offset.length()
  away = if distance > 0.0 { offset / distance } else { vec2(1.0, 0.0) }
  shove = away * max(bodies[one].radius + bodies[other].radius - distance, 0.0)
  elbow = away * (1.0 - distance / elbow_room)
  company[one].shove += shove
  company[one].elbow += elbow
  company[other].shove -= shove
  company[other].elbow -= elbow
}

// Penned sheep are left out, or they'd draw those outside to the wall between them.
fn feel_flock(bodies: [Body], edit company: [Company]) {
  on_hill = bodies.map(body => pens.pen_at(body.at) is none)
  var bunches = List.filled(coarse.count(), Bunch {})
  for k, body in bodies {
    if not on_hill[k] { continue }
    bunches[coarse.index_of(body.at)].add(
      Bunch { weight: 1.0, places: body.at.meters(), velocities: body.velocity },
      1.0,
    )
  }

  for k, body in bodies {
    if not on_hill[k] { continue }
    nearby = bunch_around(bunches, body.at)
    company[k].to_middle = nearby.places / nearby.weight - body.at.meters()
    company[k].flow = nearby.velocities / nearby.weight
  }
}

// A sheep's own cell is all within her reach, so this always has some weight.
fn bunch_around(bunches: [Bunch], place: Point) -> Bunch {
  var nearby = Bunch {}
  coarse.each_around(place, cell => {
    bunch = bunches[cell]
    if bunch.weight == 0.0 { return }
    distance = (bunch.places / bunch.weight - place.meters()).length()
    nearby.add(bunch, max(1.0 - (distance / flock_reach).powi(2), 0.0))
  })

  nearby
}

fn Bunch.add(edit self, other: Bunch, share: F64) {
  @weight += other.weight * share
  @places += other.places * share
  @velocities += other.velocities * share
}
