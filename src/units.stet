// Lengths are whole micrometers inside the program, and millimeters on the wire.
import decimal

pub const max_length = 10_000_000  // Ten meters.

pub type Coordinate = Int where -max_length <= it <= max_length
pub type Length = Int where 1 <= it <= max_length

// The height of metal above the bottom of the block.
pub type Height = i32 where 0 <= it <= max_length

// Reads millimeters as micrometers. It never rounds, so it refuses a fourth decimal place.
pub fn read_mm(word: Str) -> Int? { decimal.read(word, 3) }

pub fn mm(micrometers: Int) -> Text { decimal.text(micrometers, 3).without_trailing_zeros() }

pub fn cubic_mm(cubic_micrometers: i128) -> Text {
  decimal.text(cubic_micrometers, 9).without_trailing_zeros()
}

expect read_mm("-12.5") == -12_500
expect read_mm("0.0005") is none
expect mm(20_000) == "20" and mm(-50) == "-0.05" and mm(0) == "0"
expect cubic_mm(1) == "0.000000001"
