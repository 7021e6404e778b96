import ./farms { Farm }
import ./point { at }

test "sheep who overlap are shoved apart, even from the same spot" {
  company = company_of([Body(at(200.0, 110.0), 1.0), Body(at(201.5, 110.0), 1.0)])
  expect company.map(felt => felt.shove) == [vec2(-0.5, 0.0), vec2(0.5, 0.0)]

  stacked = company_of([Body(at(200.0, 110.0), 1.0), Body(at(200.0, 110.0), 1.0)])
  expect stacked.map(felt => felt.shove) == [vec2(-2.0, 0.0), vec2(2.0, 0.0)]
}

test "the grid finds the same neighbors as trying every pair" (spots: Set<(u8, u8)>) {
  var bodies = List<Body>()
  for (x, y) in spots { bodies.push(Body(at(F64(x) * 0.07, F64(y) * 0.07), 0.8)) }
  for k, felt in company_of(bodies) {
    var elbow = vec2(0.0, 0.0)
    for other in bodies {
      offset = other.at.to(bodies[k].at)
      elbow += offset.normalize_or_zero() * max(1.0 - offset.length() / 3.0, 0.0)
    }

    expect (felt.elbow - elbow).length() < 1e-9
  }
}

test "a sheep feels where those nearby are and how they're moving, but not those far off" {
  runner = Body { ..Body(at(206.0, 110.0), 0.8), velocity: vec2(0.0, 4.0) }
  company = company_of([Body(at(202.0, 110.0), 0.8), runner, Body(at(240.0, 110.0), 0.8)])
  expect company[0].to_middle == vec2(2.0, 0.0) and company[0].flow == vec2(0.0, 2.0)
  expect company[2] == Company {}
}

test "the sheep in a pen don't draw one who's outside its wall" {
  (inside, outside) = (pens.around(Farm.red, 3.0, 19.0), pens.around(Farm.red, 3.0, 24.0))
  expect company_of([Body(inside, 0.8), Body(outside, 0.8)]) == [Company {}, Company {}]
}
