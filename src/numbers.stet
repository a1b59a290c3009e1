// The controller's numbers, and the names of its axes and tables. Each one's range is part of its
// type, so it's checked once, where it's read from a request or from the disk.

// A speed or a load, in whatever unit the calibrator has chosen for its axis.
pub type Point = Int where 0 <= it <= 65_535

pub type Name = Text where is_name(it)

fn is_name(text: Str) -> Bool {
  1 <= text.size <= 64 and text.bytes.all(c => c is 'a'..='z' | 'A'..='Z' | '0'..='9' | '_' | '-')
}
