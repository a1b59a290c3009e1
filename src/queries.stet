// The commands that only read a calibration.
import ./calibration { Calibration }
import ./numbers { Name, Point }
import ./state { State }
import ./table { Table }

pub type Query =
  | axes
  | tables
  | show(table: Name)
  | rules(table: Name)
  | lookup(table: Name, speed: Point, load: Point)

// Returns the reply.
pub fn run(calibration: Calibration, query: Query) -> Text {
  match query {
    :axes => listing(
      calibration.axes
        .map((name, axis) => { "{name} {axis.quantity.name} {spaced(axis.points)}" })
        .sorted()
    )
    :tables => listing(
      calibration.tables
        .map((name, table) => { "{name} {table.speed_axis} {table.load_axis}" })
        .sorted()
    )
    :show(name) => listing(describe(calibration.table(name)))
    :rules(name) => listing(rules_of(calibration, name))
    :lookup(name, speed, load) => look_up(calibration.table(name), speed, load)
  }
}

// A query that needs just one table reads its row, and doesn't put the whole calibration together.
pub fn run_on_saved(state: State, query: Query) -> Text {
  match query {
    :show(name) => listing(describe(state.table(name)))
    :lookup(name, speed, load) => look_up(state.table(name), speed, load)
    :axes | :tables | :rules(_) => run(state.calibration(), query)
  }
}

fn look_up(table: Table, speed: Point, load: Point) -> Text {
  "OK {table.grid.lookup(speed, load)}"
}

// A reply of several lines begins with their number.
pub fn listing(lines: [Text]) -> Text {
  var reply = "LIST {lines.size}"
  for line in lines { reply.add("\n{line}") }
  reply
}

fn describe(table: Table) -> List<Text> {
  var lines: List<Text> = ["speeds {spaced(table.grid.speeds.points)}"]
  for row, load in table.grid.loads.points {
    lines.push("load {load} {spaced(table.grid.rows[row])}")
  }

  lines
}

fn rules_of(calibration: Calibration, name: Name) -> List<Text> {
  table = calibration.table(name)
  var lines: List<Text> = ["range {table.range.low} {table.range.high}"]
  if table.speed_slope is some(slope) { lines.push("slope speed {slope.rise} {slope.run}") }
  if table.load_slope is some(slope) { lines.push("slope load {slope.rise} {slope.run}") }
  for pair in calibration.limits.keys().sorted() {
    if pair.has(name) {
      lines.push("limit {pair.lower} {pair.upper} {calibration.limits[pair].margin}")
    }
  }

  lines
}

fn spaced<T: Shown>(numbers: [T]) -> Text { numbers.map(number => "{number}").join(" ") }
