// Parses a line into a request. README.md lists the commands.
import ./axis { Axis, Quantity }
import ./edits { Edit }
import ./numbers { Cell, Name, OperatingPoint, Pair, Point }
import ./queries { Query }
import ./regions { Factor, Region, Span }
import ./rejection { Rejection }
import ./table { Range, Slope }

pub type Request =
  | query(Query)
  | begin
  | change(Edit)
  | check
  | commit
  | abort
  | add_points(List<OperatingPoint>)
  | clear_points
  | replay(tables: List<Name>)
  | drift(tables: List<Name>)
  | page(skip: Size, count: Size)

const max_page_size = 1_000

// Every command has a row here, and an arm in `parse` for its arguments. A quick one never waits,
// and takes about a millisecond at most, so a run of their replies can share a write.
table Command | word: Str | is_quick: Bool {
  axes        | "AXES"    | false
  tables      | "TABLES"  | false
  show        | "SHOW"    | false
  rules       | "RULES"   | false
  lookup      | "LOOKUP"  | true
  begin       | "BEGIN"   | true
  check       | "CHECK"   | false
  commit      | "COMMIT"  | false
  abort       | "ABORT"   | true
  axis        | "AXIS"    | true
  table       | "TABLE"   | true
  set         | "SET"     | true
  scale       | "SCALE"   | true
  smooth      | "SMOOTH"  | true
  move        | "MOVE"    | false
  insert      | "INSERT"  | false
  remove      | "REMOVE"  | false
  respace     | "RESPACE" | false
  regrid      | "REGRID"  | false
  range       | "RANGE"   | true
  slope       | "SLOPE"   | true
  limit       | "LIMIT"   | true
  drop        | "DROP"    | true
  revert      | "REVERT"  | true
  points      | "POINTS"  | false
  clear       | "CLEAR"   | false
  replay      | "REPLAY"  | false
  drift       | "DRIFT"   | false
  page        | "PAGE"    | false
}

const commands_by_word: Map<List<u8>, Command> =
  Map.of(Command.all, command => (copy command.word.bytes, command))

// Returns the command that a line's first word names.
fn find_command(line: [u8]) -> Command? { commands_by_word.get(try line.words().first()) }

pub fn is_quick(line: [u8]) -> Bool { find_command(line) is some(command) and command.is_quick }

pub fn parse(line: [u8]) -> Request {
  text = line.utf8() else fail Rejection.unknown
  words = text.words().list()
  if words.is_empty() { fail Rejection.blank }
  command = find_command(line) else fail Rejection.unknown
  args = words[1..]
  match (command, args) {
    (:axes, []) => :query(:axes)
    (:tables, []) => :query(:tables)
    (:show, [table]) => :query(:show(parse_name(table)))
    (:rules, [table]) => :query(:rules(parse_name(table)))
    (:lookup, [table, speed, load]) =>
      :query(:lookup(parse_name(table), parse_point(speed), parse_point(load)))
    (:begin, []) => :begin
    (:check, []) => :check
    (:commit, []) => :commit
    (:abort, []) => :abort
    (:axis, [name, quantity, ..]) => :change(
      :add_axis(parse_name(name), Axis(parse_quantity(quantity), args[2..].map(parse_point)))
    )
    (:table, [name, speeds, loads, ..]) => :change(
      :add_table(parse_name(name), parse_name(speeds), parse_name(loads), args[3..].map(parse_cell))
    )
    (:set, [table, speeds, loads, _, ..]) =>
      :change(:set(parse_name(table), parse_region(speeds, loads), args[3..].map(parse_cell)))
    (:scale, [table, speeds, loads, factor]) =>
      :change(:scale(parse_name(table), parse_region(speeds, loads), parse_factor(factor)))
    (:smooth, [table, speeds, loads]) =>
      :change(:smooth(parse_name(table), parse_region(speeds, loads)))
    (:move, [axis, from, to]) =>
      :change(:reshape(parse_name(axis), :move(parse_point(from), parse_point(to))))
    (:insert, [axis, _, ..]) =>
      :change(:reshape(parse_name(axis), :insert(args[1..].map(parse_point))))
    (:remove, [axis, _, ..]) =>
      :change(:reshape(parse_name(axis), :remove(args[1..].map(parse_point))))
    (:respace, [axis, _, ..]) =>
      :change(:reshape(parse_name(axis), :respace(args[1..].map(parse_point))))
    (:regrid, [table, speeds, loads]) =>
      :change(:regrid(parse_name(table), parse_name(speeds), parse_name(loads)))
    (:range, [table, low, high]) => :change(:set_range(parse_name(table), parse_range(low, high)))
    (:slope, [table, along, "none"]) =>
      :change(:set_slope(parse_name(table), parse_quantity(along), none))
    (:slope, [table, along, rise, run]) =>
      :change(:set_slope(parse_name(table), parse_quantity(along), parse_slope(rise, run)))
    (:limit, [lower, upper, margin]) =>
      :change(:set_limit(parse_pair(lower, upper), parse_cell(margin)))
    (:drop, ["AXIS", name]) => :change(:drop(:axis(parse_name(name))))
    (:drop, ["TABLE", name]) => :change(:drop(:table(parse_name(name))))
    (:drop, ["LIMIT", lower, upper]) => :change(:drop(:limit(parse_pair(lower, upper))))
    (:revert, [table]) => :change(:revert(parse_name(table)))
    (:points, _) => :add_points(parse_operating_points(args))
    (:clear, []) => :clear_points
    (:replay, _) => :replay(args.map(parse_name))
    (:drift, _) => :drift(args.map(parse_name))
    (:page, [skip, count]) => :page(parse_count(skip), parse_page_size(count))
    else => fail Rejection.args
  }
}

fn parse_name(word: Str) -> Name { Name.of(word) else fail Rejection.bad }

fn parse_pair(lower: Str, upper: Str) -> Pair {
  Pair { lower: parse_name(lower), upper: parse_name(upper) }
}

fn parse_quantity(word: Str) -> Quantity { Quantity.from_name(word) else fail Rejection.bad }

fn parse_range(low_word: Str, high_word: Str) -> Range {
  (low, high) = (parse_cell(low_word), parse_cell(high_word))
  if low > high { fail Rejection.order }
  Range { low, high }
}

fn parse_slope(rise_word: Str, run_word: Str) -> Slope {
  (rise, run) = (parse_cell(rise_word), parse_point(run_word))
  if rise < 0 or run == 0 { fail Rejection.bad }
  Slope { rise, run }
}

fn parse_region(speeds: Str, loads: Str) -> Region {
  Region { speeds: parse_span(speeds), loads: parse_span(loads) }
}

// Reads "*", "2000" or "2000..4000".
fn parse_span(word: Str) -> Span {
  if word == "*" { return Span { low: 0, high: 65_535 } }
  (low, high) = word.cut_text("..")
  Span { low: parse_point(low), high: parse_point(high else low) }
}

fn parse_factor(word: Str) -> Factor {
  (whole, fraction) = word.trim_prefix("-").cut('.')
  places = fraction else "0"
  if not is_digits(whole) or not is_digits(places) or places.size > Factor.places {
    fail Rejection.bad
  }

  Factor.read(word) else fail Rejection.overflow
}

fn parse_operating_points(words: [Str]) -> List<OperatingPoint> {
  if words.size % 2 != 0 { fail Rejection.args }
  List.filled_by(words.size / 2, i => OperatingPoint {
    speed: parse_point(words[2 * i]),
    load: parse_point(words[2 * i + 1]),
  })
}

fn parse_page_size(word: Str) -> Size {
  count = parse_count(word)
  if count > max_page_size { fail Rejection.size }
  count
}

fn parse_count(word: Str) -> Size { Size.of(parse_int(word)) else fail Rejection.bad }

fn parse_point(word: Str) -> Point { Point.of(parse_int(word)) else fail Rejection.overflow }

fn parse_cell(word: Str) -> Cell { Cell.of(parse_int(word)) else fail Rejection.overflow }

fn parse_int(word: Str) -> Int {
  if not is_digits(word.trim_prefix("-")) { fail Rejection.bad }
  word.to_int() else fail Rejection.overflow
}

fn is_digits(word: Str) -> Bool { not word.is_empty() and word.bytes.all(c => c.is_digit()) }
