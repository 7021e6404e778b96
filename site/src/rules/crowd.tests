import random
import ./farms { Farm }
import ./point { at }
import ./walls { Wall }

fn all_frightened(bodies: [Body], sight: Sight) -> List<Company> {
  company_of(bodies, List.filled(bodies.size, true), sight)
}

fn in_the_open(bodies: [Body]) -> List<Company> { all_frightened(bodies, Sight([])) }

test "sheep who overlap are shoved apart, even from the same spot" {
  company = in_the_open([Body(at(200.0, 110.0), 1.0), Body(at(201.5, 110.0), 1.0)])
  expect company.map(felt => felt.shove) == [vec2(-0.5, 0.0), vec2(0.5, 0.0)]

  stacked = in_the_open([Body(at(200.0, 110.0), 1.0), Body(at(200.0, 110.0), 1.0)])
  expect stacked.map(felt => felt.shove) == [vec2(-2.0, 0.0), vec2(2.0, 0.0)]
}

test "the grid finds the same neighbors as trying every pair" (spots: Set<(u8, u8)>) {
  var bodies = List<Body>()
  for (x, y) in spots { bodies.push(Body(at(F64(x) * 0.07, F64(y) * 0.07), 0.8)) }
  for k, felt in in_the_open(bodies) {
    var elbow = vec2(0.0, 0.0)
    for other in bodies {
      offset = other.at.to(bodies[k].at)
      elbow += offset.normalize_or_zero() * max(1.0 - offset.length() / 3.0, 0.0)
    }

    expect (felt.elbow - elbow).length() < 1e-9
  }
}

test "a sheep feels where those nearby are and how they're moving, but not those far off" {
  runner = Body { ..Body(at(206.0, 110.0), 0.8), velocity: vec2(0.0, 4.0) }
  company = in_the_open([Body(at(202.0, 110.0), 0.8), runner, Body(at(240.0, 110.0), 0.8)])
  expect company[0].to_middle == vec2(2.0, 0.0) and company[0].flow == vec2(0.0, 2.0)
  expect company[2] == Company {}
}

test "a frightened sheep is drawn to a calm one, who takes no notice" {
  bodies = [Body(at(202.0, 110.0), 0.8), Body(at(206.0, 110.0), 0.8)]
  company = company_of(bodies, [true, false], Sight([]))
  expect company == [Company { to_middle: vec2(2.0, 0.0) }, Company {}]
}

test "the sheep in a pen don't draw one who's outside its wall" {
  (inside, outside) = (pens.around(Farm.red, 3.0, 19.0), pens.around(Farm.red, 3.0, 24.0))
  expect in_the_open([Body(inside, 0.8), Body(outside, 0.8)]) == [Company {}, Company {}]
}

// These are on a grid of half meters, so that some sheep are in line with a wall, or on top of it.
fn spot_in_field(edit rng: random.Rng) -> Point {
  at(240.0 + F64(rng.below(50)) / 2.0, 60.0 + F64(rng.below(50)) / 2.0)
}

test "a sheep feels just what she would if those behind a wall weren't there" (seed: Int) {
  var rng = random.new(seed)
  stone = [Wall.through(List.filled_by(3, _ => spot_in_field(edit rng)))]
  bodies = List.filled_by(60, k => {
    Body { ..Body(spot_in_field(edit rng), 1.0), velocity: point.direction(F64(k)) }
  })

  company = all_frightened(bodies, Sight(stone))
  for k in 0..bodies.size by 6 {
    eye = bodies[k]
    seen = bodies.filter(other => walls.is_clear(stone, eye.at, other.at))

    // One who's on top of a wall sees nobody, not even herself.
    expect company[k] == (seen.find(eye).map(number => in_the_open(seen)[number]) else Company {})
  }
}

test "a sheep who's put on top of a wall feels nobody" {
  sight = Sight([Wall.through([at(200.0, 100.0), at(200.0, 120.0)])])
  bodies = [Body(at(200.0, 110.0), 1.0), Body(at(201.0, 110.0), 1.0)]
  expect all_frightened(bodies, sight) == [Company {}, Company {}]
}

// The same body, moved by whole squares from in or near a pen to the open hill.
fn out_on_hill(body: Body, pen: Farm) -> Body {
  shift = (pen.pen.to(at(270.0, 70.0)) / 8.0).map(squares => squares.round() * 8.0)
  Body { ..body, at: Point.near(body.at.meters() + shift) }
}

// They stand inside and outside the pen, round its gate or any other part of its wall. No pen has a
// hurdle in it today, but one would hide them from each other too.
test "in or out of a pen, a sheep is drawn as on the hill, by just those on her side whom she sees" (
  pen: Farm,
  is_at_gate: Bool,
  has_hurdle: Bool,
  seed: Int,
) {
  var rng = random.new(seed)
  middle = pens.around(pen, if is_at_gate { 0.0 } else { rng.float() * 6.3 }, 19.0).meters()
  bodies = List.filled_by(60, k => {
    place = Point.near(middle + (vec2(rng.float(), rng.float()) - 0.5) * 24.0)
    Body { ..Body(place, 1.0), velocity: point.direction(F64(k)) }
  })

  var stone: List<Wall> = [pens.wall_of(pen)]
  if has_hurdle { stone.push(Wall.through([pen.pen, Point.near(middle)])) }
  fright_one_in = 1 + rng.below(60)
  is_frightened = List.filled_by(bodies.size, k => k % fright_one_in == 0)
  company = company_of(bodies, is_frightened, Sight(stone))
  open = Sight([])
  for k, eye in bodies {
    heeded = bodies.filter(
      other => pens.holds(pen, other.at) == pens.holds(pen, eye.at)
        and walls.is_clear(stone, eye.at, other.at)
    )

    var expected = Company {}
    if is_frightened[k] and heeded.find(eye) is some(number) {
      expected = all_frightened(heeded.map(other => out_on_hill(other, pen)), open)[number]
    }

    expect (company[k].to_middle - expected.to_middle).length() < 1e-9
    expect (company[k].flow - expected.flow).length() < 1e-9
  }
}
