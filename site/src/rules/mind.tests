import ./point { at }
import ./samples { barking_at }

fn dyke() -> List<Wall> { [Wall.through([at(50.0, 40.0), at(50.0, 60.0)])] }

test "a dog that's right behind a wall isn't seen, but a farther one past its end is" {
  expect look_for_dog(dyke(), at(48.0, 50.0), barking_at(at(52.0, 50.0))) is none
  expect look_for_dog(dyke(), at(48.0, 50.0), barking_at(at(52.0, 80.0))) is not none
}

test "a nearer dog presses harder, and one that's lying down hardly reaches" {
  eye = at(100.0, 100.0)
  expect look_for_dog(dyke(), eye, barking_at(at(129.0, 100.0)))?.pressure == 650
  expect look_for_dog(dyke(), eye, barking_at(at(158.0, 100.0)))?.pressure == fright
  expect look_for_dog(dyke(), eye, barking_at(eye))?.pressure == terror
  expect look_for_dog(dyke(), eye, Dog(at(111.0, 100.0))) is none
}

test "terror wears off in five seconds, and not in four" {
  var fear: Fear = terror
  for _ in 0..80 { fear = next_fear(fear, none) }
  expect fear >= fright
  for _ in 0..20 { fear = next_fear(fear, none) }
  expect fear < fright
}

test "a lamb sees its mother across the moor, but not across a wall" {
  expect look_for_mother(dyke(), at(52.0, 50.0), at(390.0, 200.0)) == at(390.0, 200.0)
  expect look_for_mother(dyke(), at(52.0, 50.0), at(48.0, 50.0)) is none
}
