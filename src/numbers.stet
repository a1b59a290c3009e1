// The controller's numbers, and the names of its axes and tables. Each one's range is part of its
// type, so it's checked once, where it's read from a request or from the disk.

// A speed or a load, in whatever unit the calibrator has chosen for its axis.
pub type Point = Int where 0 <= it <= 65_535

pub data OperatingPoint { speed: Point, load: Point }
pub OperatingPoint is Ordered

// What a table stores. It's a fixed-point count, such as tenths of a degree.
pub type Cell = i32

pub spec fn fits_cell(value: Int) -> Bool { -2_147_483_648 <= value <= 2_147_483_647 }

pub type Name = Text where is_name(it)

// The two tables of a limit, and how far `lower` has to stay below `upper`.
pub data Pair { lower: Name, upper: Name }
pub Pair is Ordered
pub type Margin = Cell

pub fn Pair.has(self, table: Name) -> Bool { @lower == table or @upper == table }

fn is_name(text: Str) -> Bool {
  1 <= text.size <= 64 and text.bytes.all(c => c is 'a'..='z' | 'A'..='Z' | '0'..='9' | '_' | '-')
}

// `value` is the nearest integer to the quotient. A tie goes up, as it does in a controller that
// adds a half and shifts, so adding a constant to a table adds just that to every lookup.
pub spec fn is_rounding(value: Int, numerator: Int, denominator: Int) -> Bool {
  (2 * value - 1) * denominator <= 2 * numerator < (2 * value + 1) * denominator
}

pub fn round_quotient(numerator: i128, denominator: i128) -> i128 {
  require 1 <= denominator <= 1 << 120, -(1 << 120) <= numerator <= 1 << 120

  claim never panics
  claim is_rounding(result, numerator, denominator)

  (numerator + denominator / 2).floor_div(denominator)
}

test round_quotient {
  5, 2  => 3
  -5, 2 => -2
  4, 3  => 1
  5, 3  => 2
  -4, 3 => -1
  -5, 3 => -2
}
