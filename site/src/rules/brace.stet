// The two dogs' names, and a pair of anything that they have one each of.
import vectors { vec2 }
import ./point { Point, Vector, at }

// `start` is where he lies at dawn. From far off they'd overlap, if they both faced east.
pub table Name | title: Str | start: Point     | facing: Vector {
  cap          | "Cap"      | at(187.0, 108.0) | vec2(1.0, 0.0)
  tweed        | "Tweed"    | at(193.0, 108.0) | vec2(0.0, 1.0)
}

pub fn Name.other(self) -> Name {
  if self == :cap { :tweed } else { :cap }
}

pub data Brace<T> { cap: T, tweed: T }

pub fn Brace.of(self, name: Name) -> edit T {
  if name == :cap { @cap } else { @tweed }
}

pub fn each_dog<T>(make: fn(Name) -> T) -> Brace<T> {
  Brace { cap: make(:cap), tweed: make(:tweed) }
}
