// The two dogs' names, and a pair of anything that they have one each of.
import ./point { Point, at }

// `start` is where he lies at dawn.
pub table Name | title: Str | start: Point {
  cap          | "Cap"      | at(187.0, 108.0)
  tweed        | "Tweed"    | at(193.0, 108.0)
}

pub fn Name.other(self) -> Name {
  if self == :cap { :tweed } else { :cap }
}

pub data Brace<T> { cap: T, tweed: T }

pub fn Brace.of(self, name: Name) -> edit T {
  if name == :cap { @cap } else { @tweed }
}

pub fn each_dog<T>(make: fn(Name) -> T) -> Brace<T> {
  Brace { cap: make(:cap), tweed: make(:tweed) }
}
