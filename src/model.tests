// Compares the server with a slow, plain model, on random requests from two clients. The model is
// written from the protocol's description, and calls none of the server's code. Its axes lie within
// 0 to 9, so it can check a limit by trying every operating point.
import random
import server/scenarios { kill, start, write_bytes }
import ./main

with scenarios

// Axes 0 and 1 are speeds, and axes 2 and 3 are loads.
data Sheet {
  speed_axis: Int,
  load_axis: Int,
  cells: List<Int>,  // a load at a time
  high: Int = 99,
  rise: Int = 99,  // for each two units of either axis
}

data Version { axes: List<List<Int>>, sheets: List<Sheet>, margin: Int }  // of t0 below t2

data Work {
  base: Version,
  draft: Version,
  touched: Set<Text> = Set(),
  remade: Set<Int> = Set(),
  regridded: Set<Int> = Set(),
  touched_by_others: Set<Text> = Set(),
  used_by_others: List<Use> = [],
}

// An edit to this table conflicts with a change to this axis.
data Use { table: Int, axis: Int }

type Action =
  | set(table: Int, cell: Int, value: Int)
  | scale(table: Int, percent: Int)
  | smooth(table: Int)
  | move(axis: Int, index: Int, to: Int)
  | insert(axis: Int, points: List<Int>)
  | remove(axis: Int, points: List<Int>)
  | respace(axis: Int, points: List<Int>)
  | regrid(table: Int, speed_axis: Int, load_axis: Int)
  | range(table: Int, high: Int)
  | slope(table: Int, rise: Int)
  | limit(margin: Int)
  | remake(table: Int)  // Drops the limit and the table, and makes them again as they were.
  | revert(table: Int)

// ## The model

fn nearest(numerator: Int, denominator: Int) -> Int {
  (2 * numerator + denominator).floor_div(2 * denominator)
}

// How much each of an axis's points counts at x.
fn weights(points: [Int], x: Int) -> List<Int> {
  var shares = List.filled(points.size, 0)
  below = points.count(point => point < x)
  if below == 0 {
    shares[0] = 1
  } else if below == points.size {
    shares[below - 1] = 1
  } else {
    shares[below - 1] = points[below] - x
    shares[below] = x - points[below - 1]
  }

  shares
}

fn mean(cells: [Int], across: [Int], down: [Int]) -> (Int, Int) {
  var sum = 0
  for i, cell in cells {
    sum += cell * across[i % across.size] * down[i / across.size]
  }

  (sum, across.sum() * down.sum())
}

fn Version.speeds(self, table: Int) -> [Int] { @axes[@sheets[table].speed_axis] }

fn Version.loads(self, table: Int) -> [Int] { @axes[@sheets[table].load_axis] }

fn Version.exact(self, table: Int, speed: Int, load: Int) -> (Int, Int) {
  mean(@sheets[table].cells, weights(@speeds(table), speed), weights(@loads(table), load))
}

fn Version.lookup(self, table: Int, speed: Int, load: Int) -> Int {
  (sum, weight) = @exact(table, speed, load)
  nearest(sum, weight)
}

fn Version.place(self, table: Int, cell: Int) -> (Int, Int) {
  speeds = @speeds(table)
  (speeds[cell % speeds.size], @loads(table)[cell / speeds.size])
}

fn halfway_to_line(points: [Int], index: Int) -> List<Int> {
  if index == 0 or index == points.size - 1 { return weights(points, points[index]) }
  var shares = List.filled(points.size, 0)
  shares[index - 1] = points[index + 1] - points[index]
  shares[index] = points[index + 1] - points[index - 1]
  shares[index + 1] = points[index] - points[index - 1]
  shares
}

// Returns the reason, if the action is refused.
fn Work.act(edit self, action: Action) -> Text? {
  was = copy @draft
  match action {
    :set(table, cell, value) => @sheet(table).cells[cell] = value
    :scale(table, percent) =>
      @sheet(table).cells = was.sheets[table].cells.map(cell => nearest(cell * percent, 100))
    :smooth(table) => @sheet(table).cells = List.filled_by(was.sheets[table].cells.size, cell => {
      width = was.speeds(table).size
      across = halfway_to_line(was.speeds(table), cell % width)
      (sum, weight) =
        mean(was.sheets[table].cells, across, halfway_to_line(was.loads(table), cell / width))
      nearest(sum, weight)
    })
    :range(table, high) => @sheet(table).high = high
    :slope(table, rise) => @sheet(table).rise = rise
    :limit(margin) => {
      @draft.margin = margin
      @touched.add("limit")
    }
    :remake(table) => {
      @touched.extend(["table {table}", "limit"])
      @remade.add(table)
      @regridded.swap_remove(table)
    }
    :move(axis, index, to) => {
      var points = copy was.axes[axis]
      points[index] = to
      return @respace(axis, points)
    }
    :insert(axis, points) => return @respace(axis, (was.axes[axis] + points).sorted())
    :remove(axis, points) => {
      left = was.axes[axis].filter(point => not points.has(point))
      if left.size + points.size != was.axes[axis].size { return "no_point" }
      return @respace(axis, left)
    }
    :respace(axis, points) => return @respace(axis, points)
    :regrid(table, speed_axis, load_axis) => {
      @draft.sheets[table] = Sheet { ..was.sheets[table], speed_axis, load_axis }
      @resample(table, was)
      @regridded.add(table)
    }
    :revert(table) => return @revert(table)
  }

  none
}

fn Work.revert(edit self, table: Int) -> Text? {
  axes = @base.axes_of(table).map(use => use.axis)
  for axis in axes {
    if @draft.axes[axis] != @base.axes[axis] { return "changed axis a{axis}" }
  }

  @draft.sheets[table] = @base.sheets[table]
  @remade.swap_remove(table)
  @regridded.swap_remove(table)
  if not axes.any(axis => @touched.has("axis {axis}")) { @touched.swap_remove("table {table}") }
  none
}

fn Work.respace(edit self, axis: Int, points: [Int]) -> Text? {
  if points.size < 2 { return "size" }
  if points != Set.of(points).keys().sorted() { return "order" }
  was = copy @draft
  @draft.axes[axis] = copy points
  @touched.add("axis {axis}")
  for table, sheet in was.sheets {
    if axis == sheet.speed_axis or axis == sheet.load_axis { @resample(table, was) }
  }

  none
}

fn Work.resample(edit self, table: Int, was: Version) {
  cells = @draft.loads(table)
    .flat_map(load => @draft.speeds(table).map(speed => was.lookup(table, speed, load)))
  @sheet(table).cells = cells
}

fn Work.axes_used(self) -> List<Use> {
  var found = List<Use>()
  for table in 0..3 {
    if @touched.has("table {table}") { found.append(@draft.axes_of(table)) }
    if @regridded.has(table) { found.append(@base.axes_of(table)) }
  }

  found
}

fn Version.axes_of(self, table: Int) -> List<Use> {
  [@sheets[table].speed_axis, @sheets[table].load_axis].map(axis => Use { table, axis })
}

// Returns the reply to DRIFT, and checks that it bounds every lookup's change.
fn Work.drift(self) -> Text {
  var lines = List<Text>()
  for table in 0..3 {
    var changes = List<(Int, Int, Int, Int)>()
    for speed in @base.speeds(table) + @draft.speeds(table) {
      for load in @base.loads(table) + @draft.loads(table) {
        (was, was_weight) = @base.exact(table, speed, load)
        (now, now_weight) = @draft.exact(table, speed, load)
        difference = now * was_weight - was * now_weight
        size = difference.abs().ceil_div(was_weight * now_weight)
        changes.push((-size, load, speed, difference.sign() * size))
      }
    }

    (_, load, speed, worst) = changes.sorted()[0]
    if worst != 0 { lines.push("t{table} {speed} {load} {worst}\n") }
    for i in 0..100 {
      change = @draft.lookup(table, i % 10, i / 10) - @base.lookup(table, i % 10, i / 10)
      expect change.abs() <= worst.abs()
    }
  }

  "LIST {lines.size}\n{lines.join("")}"
}

fn Work.sheet(edit self, table: Int) -> edit Sheet {
  @touched.add("table {table}")
  @draft.sheets[table]
}

fn Version.first_broken_rule(self) -> Text? {
  for table, sheet in @sheets {
    if sheet.cells.any(cell => cell < -99 or cell > sheet.high) { return "range t{table}" }
    for a in 0..sheet.cells.size {
      for b in 0..sheet.cells.size {
        ((speed_a, load_a), (speed_b, load_b)) = (@place(table, a), @place(table, b))
        distance = (speed_a - speed_b).abs() + (load_a - load_b).abs()
        if 2 * (sheet.cells[a] - sheet.cells[b]) > sheet.rise * distance { return "slope t{table}" }
      }
    }
  }

  for i in 0..100 {
    ((low, low_weight), (high, high_weight)) =
      (@exact(0, i % 10, i / 10), @exact(2, i % 10, i / 10))
    if (low + @margin * low_weight) * high_weight > high * low_weight { return "limit t0 t2" }
  }

  none
}

// Returns how the server's reply has to start.
fn commit(edit committed: Version, work: Work) -> Text {
  if work.touched.has_any(work.touched_by_others)
      or work.axes_used().any(use => work.touched_by_others.has("axis {use.axis}"))
      or work.used_by_others.any(use => work.touched.has("axis {use.axis}")) {
    return "ERR conflict"
  }

  var next = copy committed
  for i in 0..4 {
    if work.touched.has("axis {i}") { next.axes[i] = work.draft.axes[i] }
  }

  for i in 0..3 {
    if work.touched.has("table {i}") { next.sheets[i] = work.draft.sheets[i] }
  }

  if work.touched.has("limit") { next.margin = work.draft.margin }
  if next.first_broken_rule() is some(rule) { return "ERR {rule}" }
  committed = next
  "OK"
}

// ## Talking to the server

fn send(client: Int, requests: Str) -> Text {
  write_bytes("client{client}", "{requests}\n", 10s).bytes().utf8_lossy()
}

fn spaced(numbers: [Int]) -> Text { numbers.map(number => "{number}").join(" ") }

fn Version.request(self, action: Action) -> Text {
  match action {
    :set(table, cell, value) =>
      "SET t{table} {@place(table, cell).0} {@place(table, cell).1} {value}"
    :scale(table, percent) => "SCALE t{table} * * {percent / 100}.{(percent % 100).zero_pad(2)}"
    :smooth(table) => "SMOOTH t{table} * *"
    :move(axis, index, to) => "MOVE a{axis} {@axes[axis][index]} {to}"
    :insert(axis, points) => "INSERT a{axis} {spaced(points)}"
    :remove(axis, points) => "REMOVE a{axis} {spaced(points)}"
    :respace(axis, points) => "RESPACE a{axis} {spaced(points)}"
    :regrid(table, speed_axis, load_axis) => "REGRID t{table} a{speed_axis} a{load_axis}"
    :range(table, high) => "RANGE t{table} -99 {high}"
    :slope(table, rise) => "SLOPE t{table} speed {rise} 2\nSLOPE t{table} load {rise} 2"
    :limit(margin) => "LIMIT t0 t2 {margin}"
    :remake(table) =>
      "DROP LIMIT t0 t2\nDROP TABLE t{table}\n{@definition(table)}\nLIMIT t0 t2 {@margin}"
    :revert(table) => "REVERT t{table}"
  }
}

fn Version.definition(self, table: Int) -> Text {
  sheet = @sheets[table]
  [
    "TABLE t{table} a{sheet.speed_axis} a{sheet.load_axis} {spaced(sheet.cells)}",
    @request(:range(table, sheet.high)),
    @request(:slope(table, sheet.rise)),
  ].join("\n")
}

fn expect_to_see(client: Int, version: Version) {
  var shown = ""
  for table, sheet in version.sheets {
    (speeds, loads) = (version.speeds(table), version.loads(table))
    shown.add("LIST {loads.size + 1}\nspeeds {spaced(speeds)}\n")
    for row, load in loads {
      shown.add("load {load} {spaced(sheet.cells[speeds.size * row..speeds.size * (row + 1)])}\n")
    }
  }

  expect send(client, "SHOW t0\nSHOW t1\nSHOW t2") == shown
}

fn set_up() -> Version {
  version = Version {
    axes: [[1, 4, 8], [0, 5, 7], [2, 3, 9], [1, 6]],
    sheets: [(0, -9), (0, 0), (1, 9)].map(((speed_axis, value)) => Sheet {
      speed_axis,
      load_axis: 2,
      cells: List.filled(9, value),
    }),
    margin: 3,
  }

  var requests = "BEGIN"
  for axis, points in version.axes {
    requests.add("\nAXIS a{axis} {if axis >= 2 { "load" } else { "speed" }} {spaced(points)}")
  }

  for table in 0..3 { requests.add("\n{version.definition(table)}") }

  expect not send(0, "{requests}\nLIMIT t0 t2 {version.margin}\nCOMMIT").contains("ERR")
  version
}

fn random_action(edit rng: random.Rng, base: Version, draft: Version) -> Action {
  (which, axis) = (rng.below(3), rng.below(4))
  points = draft.axes[axis]
  match rng.below(24) {
    0..=2 => :set(which, rng.below(draft.sheets[which].cells.size), rng.below(41) - 20)
    3 => :scale(which, 50 + rng.below(101))
    4 => :smooth(which)
    5 => :range(which, rng.below(40))
    6 => :slope(which, rng.below(60))
    7 => :remake(which)
    8 => :limit(2 + rng.below(3))
    9 | 10 => :insert(axis, List.filled_by(1 + rng.below(2), _ => Int(rng.below(10))))
    11 => :remove(axis, List.filled_by(1 + rng.below(2), _ => points[rng.below(points.size)]))
    12 => :respace(axis, List.filled_by(1 + rng.below(4), _ => Int(rng.below(10))).sorted())
    13..=15 => :regrid(which, rng.below(2), 2 + rng.below(2))
    16..=19 => :revert(which)
    20 => :respace(axis, base.axes[axis])
    else => :move(axis, rng.below(points.size), rng.below(10))
  }
}

test "the server agrees with a plain model" (seed: u32) {
  scenarios.run(main.main, settings: ["--port", "8090"], () => {
    var rng = random.new(seed), committed = set_up(), sessions: List<Work?> = [none, none]
    var generation = 0
    for _ in 0..60 {
      who = rng.below(2)
      client = 2 * generation + who
      if sessions[who] is none {
        expect send(client, "BEGIN").starts_with("OK")
        sessions[who] = Work { base: committed, draft: committed }
      }

      var work = sessions[who] else panic("it has just begun")
      match rng.below(30) {
        0 => {
          kill()
          start([])
          generation += 1
          sessions = [none, none]
          expect_to_see(2 * generation, committed)
        }
        1..=10 => {
          expected = commit(edit committed, work)
          expect send(client, "COMMIT").first_bytes(expected.size) == expected
          if expected != "OK" {
            expect send(client, "ABORT") == "OK\n"
          } else if edit sessions[1 - who] is some(other) {
            other.touched_by_others.add_all(work.touched)
            other.used_by_others.retain(use => not work.remade.has(use.table))
            other.used_by_others.append(work.axes_used())
          }

          sessions[who] = none
          expect_to_see(client, committed)
        }
        else => {
          action = random_action(edit rng, work.base, work.draft)
          reply = send(client, work.draft.request(action))
          expect if work.act(action) is some(reason) {
            reply == "ERR {reason}\n"
          } else {
            reply.starts_with("OK") and not reply.contains("ERR")
          }

          expect_to_see(client, work.draft)
          expect send(client, "DRIFT") == work.drift()
          sessions[who] = work
        }
      }
    }
  })
}
