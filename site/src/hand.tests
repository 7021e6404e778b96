import vectors { vec2 }

// Where the worked dog is drawn.
const dog = vec2(100.0, 50.0)

fn finger(id: Int, x: u8, time_stamp: F64 = 0.0) -> PointerEvent {
  PointerEvent { id, x: F64(x), y: 50.0, touch: true, time_stamp }
}

// Two fingers never land at quite the same time.
type Lag = Int where 0 <= it <= 100

test "no part of a pinch sends the dog or makes him bark" (
  lag: Lag,
  before: List<u8>,
  during: List<(Bool, u8)>,
  after: List<u8>,
  does_first_stay: Bool,
) {
  var hand = Hand()
  expect not hand.press(finger(1, 20))
  expect hand.aim() is none
  for x in before {
    expect hand.move(finger(1, x), dog) is :nothing and hand.aim() is none
  }

  hand.pass_time(F64(lag))
  expect hand.aim() is none

  expect not hand.press(finger(2, 200, F64(lag)))
  hand.pass_time(1000.0)
  for (is_first, x) in during {
    _ = hand.move(finger(if is_first { 1 } else { 2 }, x), dog)
    expect hand.aim() is none
  }

  (leaves, stays) = if does_first_stay { (2, 1) } else { (1, 2) }
  expect not hand.lift(finger(leaves, 100))
  hand.pass_time(2000.0)
  for x in after {
    expect hand.move(finger(stays, x), dog) is :nothing and hand.aim() is none
  }

  expect not hand.lift(finger(stays, 100)) and hand.aim() is none

  // The next finger starts afresh.
  expect not hand.press(finger(3, 70, 9000.0))
  expect hand.lift(finger(3, 70, 9050.0)) and hand.aim() == vec2(70.0, 50.0)
}

test "a finger that stays alone sends the dog, and only a tap makes him bark" {
  var hand = Hand()
  expect not hand.press(finger(1, 20, 5000.0))
  _ = hand.move(finger(1, 60), dog)
  hand.pass_time(5150.0)
  expect hand.aim() == vec2(60.0, 50.0)
  _ = hand.move(finger(1, 90), dog)
  expect hand.aim() == vec2(90.0, 50.0)
  expect not hand.lift(finger(1, 90))
}

test "a finger that the browser cancels gives no order, and doesn't hold up the mouse" {
  var hand = Hand()
  expect not hand.press(finger(1, 20))
  hand.cancel(finger(1, 20))
  hand.pass_time(1000.0)
  expect hand.aim() is none
  _ = hand.move(PointerEvent { x: 7.0, y: 8.0 }, dog)
  expect hand.aim() == vec2(7.0, 8.0)
}

fn mouse(x: u8) -> PointerEvent { PointerEvent { x: F64(x), y: 50.0 } }

type MouseStep = move_to(u8) | press_or_release

test "each click is one bark, and the dog follows the mouse all through it" (
  steps: List<MouseStep>,
) {
  var hand = Hand(), x: u8 = 0, is_down = false, clicks = 0, barks = 0
  for step in steps {
    match step {
      :move_to(next) => {
        x = next
        expect hand.move(mouse(x), dog) is :nothing
      }
      :press_or_release => {
        if is_down {
          if hand.lift(mouse(x)) { barks += 1 }
          clicks += 1
          expect barks == clicks
        } else {
          if hand.press(mouse(x)) { barks += 1 }
        }

        is_down = not is_down
      }
    }

    expect hand.aim() == vec2(F64(x), 50.0)
  }
}

test "the mouse's other buttons don't make the dog bark" {
  var hand = Hand()
  event = PointerEvent { ..mouse(20), button: each(1, 2) }
  expect not hand.press(event) and not hand.lift(event)
}

test "a pen sends the dog at once, and only makes him bark with a tap" {
  var hand = Hand()
  x: u8 = each(20, 90)
  expect not hand.press(PointerEvent { ..mouse(20), pen: true }) and hand.aim() == vec2(20.0, 50.0)
  _ = hand.move(PointerEvent { ..mouse(x), pen: true }, dog)
  expect hand.lift(PointerEvent { ..mouse(x), pen: true }) == (x == 20)
}

test "a finger or a pen that stays in place sends the dog, and barks only if it's soon lifted" {
  (held, barks) = each((100.0, true), (300.0, true), (301.0, false), (5000.0, false))
  is_pen = each(false, true)
  landing = PointerEvent { ..mouse(20), touch: not is_pen, pen: is_pen, time_stamp: 9000.0 }
  var hand = Hand()
  expect not hand.press(landing)
  hand.pass_time(9000.0 + held)
  expect hand.lift(PointerEvent { ..landing, time_stamp: 9000.0 + held }) == barks
  expect hand.aim() == vec2(20.0, 50.0)
}

test "a mouse button that's held gives one bark, as it goes down" {
  var hand = Hand()
  expect hand.press(mouse(20))
  hand.pass_time(5000.0)
  expect not hand.lift(PointerEvent { ..mouse(20), time_stamp: 5000.0 })
}

// A browser's times have a fraction, so these are in tenths of a millisecond.
type Tenths = Int where 0 <= it <= 6000

// A finger or a pen lands, is held, and is lifted. One that wanders goes far off and comes back.
data Press { is_pen: Bool, gap: u16, held: Tenths, wanders: Bool, is_mouse_clicked: Bool }

test "of any presses by a finger or a pen, just those that are still and short are barks" (
  presses: List<Press>,
) {
  var hand = Hand(), now = 0
  for k, press in presses {
    now += press.gap
    landing = PointerEvent {
      ..finger(k + 1, 20, F64(now) / 10.0),
      touch: not press.is_pen,
      pen: press.is_pen,
    }

    expect not hand.press(landing)
    if press.wanders {
      for x in [90.0, 20.0] { _ = hand.move(PointerEvent { ..landing, x }, dog) }
    }

    now += press.held
    time_stamp = F64(now) / 10.0
    hand.pass_time(time_stamp)
    if press.is_mouse_clicked {
      click = PointerEvent { ..mouse(20), time_stamp }
      expect hand.press(click) and not hand.lift(click)
    }

    expect hand.lift(PointerEvent { ..landing, time_stamp })
      == (press.held <= 3000 and not press.wanders)
    expect hand.aim() == vec2(20.0, 50.0)
  }
}

// ## After a swap

fn pen(x: u8) -> PointerEvent { PointerEvent { ..mouse(x), pen: true, id: 7 } }

// Returns where the dog is then being sent.
fn move_past_dog(edit hand: Hand, event: PointerEvent) -> Vector? {
  _ = hand.move(event, dog)
  hand.aim()
}

test "a mouse or a hovering pen steers nobody until it has come within 40 pixels of the dog" (
  is_pen: Bool,
  xs: List<u8>,
) {
  var hand = Hand(), has_come_near = false
  _ = hand.move(if is_pen { pen(100) } else { mouse(100) }, dog)
  hand.let_go_of_dog()
  hand.pass_time(1000.0)
  expect hand.aim() is none
  for x in [59, 141] + xs + [each(60, 140), 255] {
    if 60 <= x <= 140 { has_come_near = true }
    aim = move_past_dog(edit hand, if is_pen { pen(x) } else { mouse(x) })
    expect aim == if has_come_near { some(vec2(F64(x), 50.0)) } else { none }
  }
}

test "the first click sends the dog with no bark, and the other buttons don't send him" {
  var hand = Hand()
  hand.let_go_of_dog()
  other = PointerEvent { ..mouse(200), button: each(1, 2) }
  expect not hand.press(other) and not hand.lift(other) and hand.aim() is none
  expect not hand.press(mouse(200))
    and not hand.lift(mouse(200))
    and hand.aim() == vec2(200.0, 50.0)
  expect move_past_dog(edit hand, mouse(250)) == vec2(250.0, 50.0)
  expect hand.press(mouse(250))
}

test "a new press of a finger or a pen is an order at once, and doesn't wake the mouse" {
  var hand = Hand()
  hand.let_go_of_dog()
  tap = each(finger(1, 200), pen(200))
  expect not hand.press(tap) and hand.lift(tap) and hand.aim() == vec2(200.0, 50.0)
  expect move_past_dog(edit hand, mouse(20)) == vec2(200.0, 50.0)
}

test "a finger or a pen that was down at the swap gives no more orders, even over the dog" (
  is_pen: Bool,
  held: Lag,
  xs: List<u8>,
  swaps_twice: Bool,
) {
  landing = if is_pen { pen(20) } else { finger(1, 20) }
  var hand = Hand()
  expect not hand.press(landing)
  hand.pass_time(F64(held * 2))
  hand.let_go_of_dog()
  if swaps_twice { hand.let_go_of_dog() }
  hand.pass_time(250.0)
  for x in xs {
    expect move_past_dog(edit hand, PointerEvent { ..landing, x: F64(x) }) is none
  }

  expect not hand.lift(PointerEvent { ..landing, time_stamp: 250.0 }) and hand.aim() is none
  expect move_past_dog(edit hand, pen(20)) is none
  expect not hand.press(landing) and hand.lift(landing) and hand.aim() == vec2(20.0, 50.0)
}

test "a new finger works the dog while an old one still rests, and makes no pinch with it" {
  var hand = Hand()
  expect not hand.press(finger(1, 20))
  hand.let_go_of_dog()
  expect not hand.press(finger(2, 200, 1000.0))
  expect move_past_dog(edit hand, finger(1, 90)) is none
  expect not hand.lift(finger(1, 90, 1050.0)) and hand.aim() is none
  expect hand.lift(finger(2, 200, 1100.0)) and hand.aim() == vec2(200.0, 50.0)
}

test "a pinch goes on through a swap, and sends nobody" {
  var hand = Hand()
  expect not hand.press(finger(1, 20)) and not hand.press(finger(2, 200))
  hand.let_go_of_dog()
  expect hand.move(finger(2, 250), dog) is :move_view(_)
  expect not hand.lift(finger(2, 250)) and move_past_dog(edit hand, finger(1, 100)) is none
  expect not hand.lift(finger(1, 100)) and hand.aim() is none
}

test "a right click sends nobody, and a long press isn't one" {
  var hand = Hand()
  right = PointerEvent { ..mouse(20), button: 2 }
  expect not hand.press(right) and hand.is_right_click(right) and hand.aim() is none
  expect not hand.is_right_click(mouse(20))
  expect not hand.press(each(finger(1, 20), pen(20))) and not hand.is_right_click(right)
}
