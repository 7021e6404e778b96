// What a sheep sees, how frightened that makes her, and what she decides to do about it.
import ./dog { Dog }
import ./point { Point }
import ./walls { Wall, is_clear, stand_between }

pub const terror = 1000
pub type Fear = Int where 0 <= it <= terror

// A sheep is frightened from this much fear upward, and calm below it.
pub const fright = 150

// Fear comes in a moment, and takes about five seconds to wear off.
const rise_per_tick = 150
const fall_per_tick = 9

// A dog that a sheep has seen. The nearer he is, the greater the pressure.
pub data Threat { at: Point, pressure: Fear }

pub type Intent =
  | follow_mother(Point)
  | flee(Threat)
  | flee_both(Threat, Threat)
  | huddle
  | go_home
  | settle

// This is the only way that a sheep learns anything about a dog.
pub fn look_for_dog(stone: [Wall], eye: Point, dog: Dog) -> Threat? {
  claim (result is not none)
    == (eye.is_within(dog.stance.reach, dog.at) and not stand_between(stone, eye, dog.at))
  claim if result is some(threat) { threat.at == dog.at and threat.pressure >= fright }

  if not eye.is_within(dog.stance.reach, dog.at) or not is_clear(stone, eye, dog.at) { return none }
  nearness = 1.0 - eye.to(dog.at).length() / F64(dog.stance.reach)
  pressure = F64(fright) + nearness * F64(terror)
  Threat { at: dog.at, pressure: pressure.to_int_clamped(fright, terror) }
}

// A lamb knows its mother at any distance, so only a wall can hide her.
pub fn look_for_mother(stone: [Wall], eye: Point, mother: Point?) -> Point? {
  if is_clear(stone, eye, try mother) { mother } else { none }
}

// Two dogs frighten her no more than the one who presses harder.
pub fn harder(one: Threat?, other: Threat?) -> Threat? {
  if (other?.pressure else 0) > (one?.pressure else 0) { other } else { one }
}

pub fn next_fear(fear: Fear, threat: Threat?) -> Fear {
  claim if threat is none { result < fear or result == 0 }

  pressure = threat?.pressure else 0
  if pressure > fear {
    min(fear + rise_per_tick, pressure)
  } else {
    max(fear - fall_per_tick, pressure)
  }
}

// The first row that fits decides.
pub table decide(
  mother: Point?,
  one: Threat?,
  other: Threat?,
  is_frightened: Bool,
  is_at_own_pen: Bool,
) -> Intent {
  some(place) | _          | _          | _    | _    => :follow_mother(place)
  _           | some(seen) | some(also) | _    | _    => :flee_both(seen, also)
  _           | some(seen) | _          | _    | _    => :flee(seen)
  _           | _          | some(seen) | _    | _    => :flee(seen)
  _           | _          | _          | true | _    => :huddle
  _           | _          | _          | _    | true => :settle
  _           | _          | _          | _    | _    => :go_home
}
