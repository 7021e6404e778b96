fn finger(id: Int, x: u8, time_stamp: F64 = 0.0) -> PointerEvent {
  PointerEvent { id, x: F64(x), y: 50.0, touch: true, time_stamp }
}

// Two fingers never land at quite the same time.
type Lag = Int where 0 <= it <= 100

test "no part of a pinch sends the dog or makes him bark" (
  lag: Lag,
  before: List<u8>,
  during: List<(Bool, u8)>,
  after: List<u8>,
  does_first_stay: Bool,
) {
  var hand = Hand()
  hand.press(finger(1, 20))
  expect hand.aim is none
  for x in before { expect hand.move(finger(1, x)) is none and hand.aim is none }

  hand.press(finger(2, 200, F64(lag)))
  for (is_first, x) in during {
    _ = hand.move(finger(if is_first { 1 } else { 2 }, x))
    expect hand.aim is none
  }

  (leaves, stays) = if does_first_stay { (2, 1) } else { (1, 2) }
  expect not hand.lift(finger(leaves, 100))
  for x in after {
    expect hand.move(finger(stays, x)) is none and hand.aim is none
  }

  expect not hand.lift(finger(stays, 100)) and hand.aim is none

  // The next finger starts afresh.
  hand.press(finger(3, 70, 9000.0))
  expect hand.lift(finger(3, 70, 9050.0)) and hand.aim == vec2(70.0, 50.0)
}
