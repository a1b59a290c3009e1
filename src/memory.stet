// When a request is refused for lack of memory. There are three rules:
// 1. A request that would add data gets `full` once 70% of the limit is in use.
// 2. A large commit gets `unsaved` if saving it would pass 80%.
// 3. Any request that runs out of memory all the same gets `full`.
//
// The first two keep room to receive lines and send replies. That can't be refused, so near seven
// eighths of the limit the runtime would end the connection instead.
import runtime
import tasks
import server/config
import ./axis { Axis, Reshape }
import ./calibration { Calibration, is_on_axes }
import ./edits { Edit }
import ./numbers { Name }
import ./rejection { Rejection }
import ./session { Session }

// ## 1. Adding data

// The 70% is the library's, in `has_memory_for_growth`.

pub fn has_room_for_points() -> Bool { config.has_memory_for_growth() }

pub fn has_room_for_edit(session: Session, command: Edit) -> Bool {
  match command {
    :drop(_) => true
    :revert(name) if not revert_copies_table(session, name) => true
    :reshape(name, change) =>
      config.has_memory_for_growth(bytes_to_reshape(session.draft, name, change))
    // Any other edit makes at most one table, which is too little to count.
    else => config.has_memory_for_growth()
  }
}

// A revert shares its table with the base, unless it has to copy it onto an edited axis.
fn revert_copies_table(session: Session, name: Name) -> Bool {
  session.base.tables.get(name) is some(original) and not is_on_axes(original, session.draft.axes)
}

// Roughly what the resampled tables will take, at their new sizes. A refused reshape makes none.
fn bytes_to_reshape(draft: Calibration, name: Name, change: Reshape) -> Int {
  reshaped = draft.axis(name).reshaped(change) catch _ { return 0 }
  draft.tables.values().sum(table => {
    if table.speed_axis == name {
      bytes_for_table(reshaped, table.grid.loads)
    } else if table.load_axis == name {
      bytes_for_table(table.grid.speeds, reshaped)
    } else {
      0
    }
  })
}

// A table takes four bytes for a cell, and some more for each row and for the rest.
fn bytes_for_table(speeds: Axis, loads: Axis) -> u16 {
  u16(loads.points.size * (4 * speeds.points.size + 64) + 1_024)
}

// ## 2. Committing

// A commit may always take this many bytes, so that people can finish their sessions and make room.
const small_commit = 1 << 20

// Saving takes memory faster than the runtime notices, so a commit's task has a limit of its own.
pub fn limits_for_commit() -> tasks.Limits {
  tasks.Limits { memory: bytes_left_to_commit() else Size.max_items() }
}

// Returns none if the process has no limit.
fn bytes_left_to_commit() -> Int? {
  limit = try Size.of(try runtime.read(:memory_limit))
  used = try Size.of(try runtime.read(:memory_long_lived))
  max(limit / 5 * 4 - used, small_commit)
}

// ## 3. Running out

// Returns what the client is told when the runtime has stopped its request's task.
pub fn rejection_after(stop: tasks.StopReport) -> Rejection {
  if stop.had_side_effect { return :uncertain }
  if stop.reason is :memory { :full } else { :busy }
}
