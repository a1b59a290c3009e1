// Compares the server with a slow, plain model, on random requests from two clients. The model is
// written from the protocol's description, and calls none of the server's code. Its axes lie within
// 0 to 9, so it can check a limit by trying every operating point.
import random
import server/scenarios { kill, start, write_bytes }
import ./main

with scenarios

// Axes 0 and 1 are speeds, and axis 2 is the load. Table t has the speed axis `speed_axes[t]`.
const speed_axes = [0, 0, 1]
const load_axis = 2

data Sheet {
  cells: List<Int>,  // three rows of three
  high: Int = 99,
  rise: Int = 99,  // for each two units of either axis
}

data Version { axes: List<List<Int>>, sheets: List<Sheet>, margin: Int }  // of t0 below t2

data Work { draft: Version, touched: Set<Text> = Set(), touched_by_others: Set<Text> = Set() }

type Action =
  | set(table: Int, cell: Int, value: Int)
  | scale(table: Int, percent: Int)
  | smooth(table: Int)
  | move(axis: Int, index: Int, to: Int)
  | range(table: Int, high: Int)
  | slope(table: Int, rise: Int)
  | limit(margin: Int)
  | remake(table: Int)  // Drops the limit and the table, and makes them again as they were.

// ## The model

fn nearest(numerator: Int, denominator: Int) -> Int {
  (2 * numerator + denominator).floor_div(2 * denominator)
}

// How much each of an axis's three points counts at x.
fn weights(points: [Int], x: Int) -> [Int; 3] {
  if x <= points[0] { return [1, 0, 0] }
  if x <= points[1] { return [points[1] - x, x - points[0], 0] }
  if x <= points[2] { return [0, points[2] - x, x - points[1]] }
  [0, 0, 1]
}

fn mean(cells: [Int], across: [Int], down: [Int]) -> (Int, Int) {
  var sum = 0
  for i, cell in cells { sum += cell * across[i % 3] * down[i / 3] }
  (sum, across.sum() * down.sum())
}

fn Version.exact(self, table: Int, speed: Int, load: Int) -> (Int, Int) {
  mean(
    @sheets[table].cells,
    weights(@axes[speed_axes[table]], speed),
    weights(@axes[load_axis], load),
  )
}

fn Version.place(self, table: Int, cell: Int) -> (Int, Int) {
  (@axes[speed_axes[table]][cell % 3], @axes[load_axis][cell / 3])
}

fn halfway_to_line(points: [Int], index: Int) -> [Int; 3] {
  if index != 1 { return weights(points, points[index]) }
  [points[2] - points[1], points[2] - points[0], points[1] - points[0]]
}

// Returns false if the action is refused.
fn Work.act(edit self, action: Action) -> Bool {
  was = copy @draft
  match action {
    :set(table, cell, value) => @sheet(table).cells[cell] = value
    :scale(table, percent) =>
      @sheet(table).cells = was.sheets[table].cells.map(cell => nearest(cell * percent, 100))
    :smooth(table) => @sheet(table).cells = List.filled_by(9, cell => {
      across = halfway_to_line(was.axes[speed_axes[table]], cell % 3)
      (sum, weight) =
        mean(was.sheets[table].cells, across, halfway_to_line(was.axes[load_axis], cell / 3))
      nearest(sum, weight)
    })
    :range(table, high) => @sheet(table).high = high
    :slope(table, rise) => @sheet(table).rise = rise
    :limit(margin) => {
      @draft.margin = margin
      @touched.add("limit")
    }
    :remake(table) => @touched.extend(["table {table}", "limit"])
    :move(axis, index, to) => {
      var points = copy was.axes[axis]
      points[index] = to
      if not (points[0] < points[1] < points[2]) { return false }
      @draft.axes[axis] = points
      @touched.add("axis {axis}")
      for table in 0..3 {
        if axis != load_axis and axis != speed_axes[table] { continue }
        cells = List.filled_by(9, cell => {
          (speed, load) = @draft.place(table, cell)
          (sum, weight) = was.exact(table, speed, load)
          nearest(sum, weight)
        })

        @sheet(table).cells = cells
      }
    }
  }

  true
}

fn Work.sheet(edit self, table: Int) -> edit Sheet {
  @touched.add("table {table}")
  @draft.sheets[table]
}

fn Version.first_broken_rule(self) -> Text? {
  for table, sheet in @sheets {
    if sheet.cells.any(cell => cell < -99 or cell > sheet.high) { return "range t{table}" }
    for a in 0..9 {
      for b in 0..9 {
        ((speed_a, load_a), (speed_b, load_b)) = (@place(table, a), @place(table, b))
        distance = (speed_a - speed_b).abs() + (load_a - load_b).abs()
        if 2 * (sheet.cells[a] - sheet.cells[b]) > sheet.rise * distance { return "slope t{table}" }
      }
    }
  }

  for i in 0..100 {
    ((low, low_weight), (high, high_weight)) =
      (@exact(0, i % 10, i / 10), @exact(2, i % 10, i / 10))
    if (low + @margin * low_weight) * high_weight > high * low_weight { return "limit t0 t2" }
  }

  none
}

// Returns how the server's reply has to start.
fn commit(edit committed: Version, work: Work) -> Text {
  if work.touched.has_any(work.touched_by_others) { return "ERR conflict" }
  var next = copy committed
  for i in 0..3 {
    if work.touched.has("axis {i}") { next.axes[i] = work.draft.axes[i] }
    if work.touched.has("table {i}") { next.sheets[i] = work.draft.sheets[i] }
  }

  if work.touched.has("limit") { next.margin = work.draft.margin }
  if next.first_broken_rule() is some(rule) { return "ERR {rule}" }
  committed = next
  "OK"
}

// ## Talking to the server

fn send(client: Int, requests: Str) -> Text {
  write_bytes("client{client}", "{requests}\n", 10s).bytes().utf8_lossy()
}

fn spaced(numbers: [Int]) -> Text { numbers.map(number => "{number}").join(" ") }

fn Version.request(self, action: Action) -> Text {
  match action {
    :set(table, cell, value) =>
      "SET t{table} {@place(table, cell).0} {@place(table, cell).1} {value}"
    :scale(table, percent) => "SCALE t{table} * * {percent / 100}.{(percent % 100).zero_pad(2)}"
    :smooth(table) => "SMOOTH t{table} * *"
    :move(axis, index, to) => "MOVE a{axis} {@axes[axis][index]} {to}"
    :range(table, high) => "RANGE t{table} -99 {high}"
    :slope(table, rise) => "SLOPE t{table} speed {rise} 2\nSLOPE t{table} load {rise} 2"
    :limit(margin) => "LIMIT t0 t2 {margin}"
    :remake(table) =>
      "DROP LIMIT t0 t2\nDROP TABLE t{table}\n{@definition(table)}\nLIMIT t0 t2 {@margin}"
  }
}

fn Version.definition(self, table: Int) -> Text {
  sheet = @sheets[table]
  [
    "TABLE t{table} a{speed_axes[table]} a{load_axis} {spaced(sheet.cells)}",
    @request(:range(table, sheet.high)),
    @request(:slope(table, sheet.rise)),
  ].join("\n")
}

fn expect_to_see(client: Int, version: Version) {
  var shown = ""
  for table, sheet in version.sheets {
    shown.add("LIST 4\nspeeds {spaced(version.axes[speed_axes[table]])}\n")
    for row, load in version.axes[load_axis] {
      shown.add("load {load} {spaced(sheet.cells[3 * row..3 * row + 3])}\n")
    }
  }

  expect send(client, "SHOW t0\nSHOW t1\nSHOW t2") == shown
}

fn set_up() -> Version {
  version = Version {
    axes: [[1, 4, 8], [0, 5, 7], [2, 3, 9]],
    sheets: [-9, 0, 9].map(value => Sheet { cells: List.filled(9, value) }),
    margin: 3,
  }

  var requests = "BEGIN"
  for axis, points in version.axes {
    requests.add(
      "\nAXIS a{axis} {if axis == load_axis { "load" } else { "speed" }} {spaced(points)}"
    )
  }

  for table in 0..3 { requests.add("\n{version.definition(table)}") }

  expect not send(0, "{requests}\nLIMIT t0 t2 {version.margin}\nCOMMIT").contains("ERR")
  version
}

fn random_action(edit rng: random.Rng) -> Action {
  which = rng.below(3)
  match rng.below(12) {
    0..=2 => :set(which, rng.below(9), rng.below(41) - 20)
    3 => :scale(which, 50 + rng.below(101))
    4 => :smooth(which)
    5 => :range(which, rng.below(40))
    6 => :slope(which, rng.below(60))
    7 => :remake(which)
    8 => :limit(2 + rng.below(3))
    else => :move(which, rng.below(3), rng.below(10))
  }
}

test "the server agrees with a plain model" (seed: u32) {
  scenarios.run(main.main, settings: ["--port", "8090"], () => {
    var rng = random.new(seed), committed = set_up(), sessions: List<Work?> = [none, none]
    var generation = 0
    for _ in 0..60 {
      who = rng.below(2)
      client = 2 * generation + who
      if sessions[who] is none {
        expect send(client, "BEGIN").starts_with("OK")
        sessions[who] = Work { draft: committed }
      }

      var work = sessions[who] else panic("it has just begun")
      match rng.below(30) {
        0 => {
          kill()
          start([])
          generation += 1
          sessions = [none, none]
          expect_to_see(2 * generation, committed)
        }
        1..=10 => {
          expected = commit(edit committed, work)
          expect send(client, "COMMIT").first_bytes(expected.size) == expected
          if expected != "OK" {
            expect send(client, "ABORT") == "OK\n"
          } else if edit sessions[1 - who] is some(other) {
            other.touched_by_others.add_all(work.touched)
          }

          sessions[who] = none
          expect_to_see(client, committed)
        }
        else => {
          action = random_action(edit rng)
          reply = send(client, work.draft.request(action))
          expect if work.act(action) {
            reply.starts_with("OK") and not reply.contains("ERR")
          } else {
            reply == "ERR order\n"
          }

          expect_to_see(client, work.draft)
          sessions[who] = work
        }
      }
    }
  })
}
