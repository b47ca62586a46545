// The words that the rest of the page is written in.
import json { Json }

// Every solid has an amber face and a blue one. A reading says which of the two is nearer.
pub table Reading | title: Str {
  amber           | "Amber"
  blue            | "Blue"
}

pub Reading is Json

pub fn Reading.other(self) -> Reading {
  claim result != self

  if self == :amber { :blue } else { :amber }
}

pub const full_strength = 100

// How much perspective and shading there is, as a percentage of the most that the page adds.
pub type Strength = Int where 0 <= it <= full_strength

// A strength with a direction. A negative hint is toward amber, and a positive one toward blue.
pub type Hint = Int where -full_strength <= it <= full_strength

// The reading that a hint supports. Either would do for 0, where both give the same drawing.
pub fn hinted_reading(hint: Hint) -> Reading {
  if hint > 0 { :blue } else { :amber }
}

// Holding both readings' keys is as undecided as holding neither.
pub fn answer_of(held: [Reading]) -> Reading? {
  claim every reading: Reading {
    (result == reading) == (held.has(reading) and not held.has(reading.other()))
  }

  first = try held.first()
  if held.has(first.other()) { none } else { first }
}
