// Parses a line into a request. README.md lists the commands.
import ./axis { Axis, Quantity }
import ./numbers { Name, Point }
import ./rejection { Rejection }

pub type Request = axes | add_axis(name: Name, axis: Axis)

const commands: List<Text> = ["AXES", "AXIS"]

pub fn parse(line: [u8]) -> Request {
  text = line.utf8() else fail Rejection.unknown
  words = text.words().list()
  match words {
    ["AXES"] => :axes
    ["AXIS", name, quantity, ..] =>
      :add_axis(parse_name(name), Axis(parse_quantity(quantity), words[3..].map(parse_point)))
    [word, ..] if commands.any(command => command == word) => fail Rejection.args
    else => fail Rejection.unknown
  }
}

fn parse_name(word: Str) -> Name { Name.of(word) else fail Rejection.bad }

fn parse_quantity(word: Str) -> Quantity { Quantity.from_name(word) else fail Rejection.bad }

fn parse_point(word: Str) -> Point { Point.of(parse_int(word)) else fail Rejection.overflow }

fn parse_int(word: Str) -> Int {
  if not is_digits(word.trim_prefix("-")) { fail Rejection.bad }
  word.to_int() else fail Rejection.overflow
}

fn is_digits(word: Str) -> Bool { not word.is_empty() and word.bytes.all(c => c.is_digit()) }
