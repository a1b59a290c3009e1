// One whole version of the controller's data. Versions share the tables that they have in common,
// and copying one takes no memory.
import ./axis { Axis, Reshape, is_reshaped }
import ./former_axes { former_axes_after_regrid }
import ./grid { Grid, is_resampling }
import ./limit { Limit }
import ./numbers { Cell, Margin, Name, Pair }
import ./rejection { Part, Rejection }
import ./table { Table }

// These quotas bound the server's memory, and the work of one request.
const max_axes = 1_000
const max_tables = 1_000
const max_limits = 1_000

pub type Calibration {
  pub readonly axes: Frozen<Map<Name, Axis>> = Frozen.of(Map()),
  pub readonly tables: Frozen<Map<Name, Frozen<Table>>> = Frozen.of(Map()),
  pub readonly limits: Frozen<Map<Pair, Limit>> = Frozen.of(Map()),
  // The highest version that any part has had. See `next_version`.
  pub readonly last_version: Int = 0,
}
  // Every table is on the current points of the axes that it names.
  claim every _, table in @tables { is_on_axes(table, @axes) }
  claim every pair, _ in @limits { @tables.has(pair.lower) and @tables.has(pair.upper) }
  claim has_versions_up_to(@last_version, @axes, @tables, @limits)
  claim @axes.size <= max_axes, @tables.size <= max_tables, @limits.size <= max_limits

pub fn is_on_axes(table: Table, axes: Map<Name, Axis>) -> Bool {
  axes.get(table.speed_axis) == table.grid.speeds and axes.get(table.load_axis) == table.grid.loads
}

pub fn Calibration.empty() -> Calibration { Calibration {} }

pub spec fn can_be_joined(
  axes: Map<Name, Axis>,
  tables: Map<Name, Frozen<Table>>,
  limits: Map<Pair, Limit>,
) -> Bool {
  axes.size <= max_axes
    and tables.size <= max_tables
    and limits.size <= max_limits
    and (every _, table in tables { is_on_axes(table, axes) })
    and every pair, _ in limits { tables.has(pair.lower) and tables.has(pair.upper) }
}

pub spec fn has_versions_up_to(
  last: Int,
  axes: Map<Name, Axis>,
  tables: Map<Name, Frozen<Table>>,
  limits: Map<Pair, Limit>,
) -> Bool {
  (every _, axis in axes { axis.version <= last })
    and (every _, table in tables { table.version <= last })
    and every _, limit in limits { limit.version <= last }
}

// Puts parts together. One that doesn't agree with the others is a conflict, which `merge` relies
// on. Versions up to `used_version` won't be given out again, even if none of these parts has them.
pub fn Calibration.new(
  take axes: Map<Name, Axis>,
  take tables: Map<Name, Frozen<Table>>,
  take limits: Map<Pair, Limit>,
  used_version: Int,
) -> Calibration {
  claim succeeds == can_be_joined(axes, tables, limits)
  claim if succeeds {
    identical(result.axes, axes)
      and identical(result.tables, tables)
      and identical(result.limits, limits)
  }

  claim if succeeds { result.last_version >= used_version }
  claim if succeeds and has_versions_up_to(used_version, axes, tables, limits) {
    result.last_version == used_version
  }

  if axes.size > max_axes or tables.size > max_tables or limits.size > max_limits {
    fail Rejection.full
  }

  var last_version = used_version
  for _, axis in axes { last_version = max(last_version, axis.version) }
  for name, table in tables {
    if not is_on_axes(table, axes) { fail Rejection.conflict(:table(name)) }
    last_version = max(last_version, table.version)
  }

  for pair, limit in limits {
    if not tables.has(pair.lower) or not tables.has(pair.upper) {
      fail Rejection.conflict(:limit(pair))
    }

    last_version = max(last_version, limit.version)
  }

  Calibration {
    axes: Frozen.of(axes),
    tables: Frozen.of(tables),
    limits: Frozen.of(limits),
    last_version,
  }
}

pub fn Calibration.axis(self, name: Name) -> read Axis {
  @axes.get(name) else fail Rejection.missing(:axis(name))
}

pub fn Calibration.table(self, name: Name) -> Frozen<Table> {
  @tables.get(name) else fail Rejection.missing(:table(name))
}

pub spec fn Calibration.version_of(self, part: Part) -> Int? {
  match part {
    :axis(name) => @axes.get(name)?.version
    :table(name) => @tables.get(name)?.version
    :limit(pair) => @limits.get(pair)?.version
  }
}

// Each edit gives its axis, tables or limit a new version. The merge finds edits by comparing
// parts, so this makes one conflict with another session's even if it changed nothing else. The
// count outlasts a dropped part, so one that's made again can't be taken for the original.
//
// An edit calls this only once it can't be refused, since a refused one has to change nothing.
fn Calibration.next_version(edit self) -> Int {
  @last_version += 1
  @last_version
}

pub fn Calibration.add_axis(edit self, name: Name, axis: Axis) {
  if @axes.has(name) { fail Rejection.exists(:axis(name)) }
  if @axes.size >= max_axes { fail Rejection.full }
  version = @next_version()
  put(edit @axes, name, axis.with_version(version))
}

pub fn Calibration.add_table(
  edit self,
  name: Name,
  speed_axis: Name,
  load_axis: Name,
  values: [Cell],
) {
  if @tables.has(name) { fail Rejection.exists(:table(name)) }
  if @tables.size >= max_tables { fail Rejection.full }
  grid = Grid(@axis(speed_axis), @axis(load_axis), values)
  version = @next_version()
  put(edit @tables, name, Frozen.of(Table { speed_axis, load_axis, grid, version }))
}

// Replaces a table with an edited copy, which has to be on the same axes.
pub fn Calibration.update_table(edit self, name: Name, take edited: Table) {
  require @tables.has(name), is_on_axes(edited, @axes)

  edited.version = @next_version()
  put(edit @tables, name, Frozen.of(edited))
}

// Changes the points of an axis, and returns the number of tables that were resampled.
pub fn Calibration.reshape_axis(edit self, axis_name: Name, change: Reshape) -> Size {
  claim succeeds == ((old @axes).get(axis_name) is some(before) and before.can_reshape(change))
  claim if fails { identical(self, old self) }
  claim if succeeds {
    (old @axes).get(axis_name) is some(before)
      and @axes.get(axis_name) is some(after)
      and is_reshaped(before, after, change)
  }

  // Every table that uses the axis is resampled and keeps its rules, and no other is touched.
  claim if succeeds {
    every name, before in old @tables {
      @tables.get(name) is some(after)
        and if before.speed_axis == axis_name or before.load_axis == axis_name {
          is_resampling(before.grid, after.grid)
            and after == Table { ..before.value, grid: after.grid, version: @last_version }
        } else {
          after == before
        }
    }
  }

  // Nothing else changes.
  claim identical(@limits, old @limits)
  claim every name: Name {
    name == axis_name or @axes.get(name) == (old @axes).get(name)
  }

  claim every name, _ in @tables { (old @tables).has(name) }

  axis = @axis(axis_name).reshaped(change)
  version = @next_version()
  reshaped = axis.with_version(version)
  var axes = copy @axes.value, tables = Map<Name, Frozen<Table>>()
  axes[axis_name] = reshaped
  for name, table in @tables {
    invariant every _, done in tables { is_on_axes(done, axes) }

    // The claim about resampling needs a long search without these.
    invariant every other, _ in @tables { _rest.has(other) or tables.has(other) }
    invariant every done_name, done in tables {
      @tables.get(done_name) is some(before)
        and if before.uses_axis(axis_name) {
          identical(done.value, before.on_reshaped_axis(axis_name, reshaped, version))
        } else {
          identical(done, before)
        }
    }

    tables[name] = if table.uses_axis(axis_name) {
      Frozen.of(table.on_reshaped_axis(axis_name, reshaped, version))
    } else {
      table
    }
  }

  self = Calibration {
    ..self,
    axes: Frozen.of(axes),
    tables: Frozen.of(tables),
    last_version: version,
  }

  @tables.count((_, table) => table.uses_axis(axis_name))
}

// Resamples one table onto the named axes. `base` is the version that the session began from.
pub fn Calibration.regrid(
  edit self,
  base: Calibration,
  name: Name,
  speed_axis: Name,
  load_axis: Name,
) {
  table = @table(name)
  (speeds, loads) = (@axis(speed_axis), @axis(load_axis))
  if speeds.quantity is not :speed or loads.quantity is not :load { fail Rejection.quantity }
  grid = table.grid.resampled(speeds, loads)
  former_axes = former_axes_after_regrid(base, self, name)
  @update_table(name, Table { ..table.value, speed_axis, load_axis, grid, former_axes })
}

// Puts a table back as it is in `base`, the version that the session began from.
pub fn Calibration.revert_table(edit self, base: Calibration, name: Name) {
  proved require base.last_version <= @last_version

  if not @tables.has(name) { fail Rejection.missing(:table(name)) }
  original = base.table(name)
  speeds = @axis_matching(original.speed_axis, original.grid.speeds)
  loads = @axis_matching(original.load_axis, original.grid.loads)
  if is_on_axes(original, @axes) {
    put(edit @tables, name, original)  // It has its old version too, so the merge sees no edit.
  } else {
    // An axis was edited and has its old points again. That edit stands, and covers its tables.
    @update_table(name, Table { ..original.value, grid: original.grid.with_axes(speeds, loads) })
  }
}

// Returns the named axis, if at most its version differs from the original's.
fn Calibration.axis_matching(self, name: Name, original: Axis) -> Axis {
  axis = @axis(name)
  if axis != original.with_version(axis.version) { fail Rejection.changed(:axis(name)) }
  axis
}

pub fn Calibration.set_limit(edit self, pair: Pair, margin: Margin) {
  if not @tables.has(pair.lower) { fail Rejection.missing(:table(pair.lower)) }
  if not @tables.has(pair.upper) { fail Rejection.missing(:table(pair.upper)) }
  if pair.lower == pair.upper { fail Rejection.bad }
  if @limits.size >= max_limits and not @limits.has(pair) { fail Rejection.full }
  version = @next_version()
  put(edit @limits, pair, Limit { margin, version })
}

// Removes a part that no other part needs.
pub fn Calibration.drop(edit self, part: Part) {
  claim if fails { identical(self, old self) }

  match part {
    :axis(name) => {
      if not @axes.has(name) { fail Rejection.missing(part) }
      for user, table in @tables {
        if table.uses_axis(name) { fail Rejection.in_use(:table(user)) }
      }

      @axes.edit_value(axes => { _ = axes.swap_remove(name) })
    }
    :table(name) => {
      if not @tables.has(name) { fail Rejection.missing(part) }
      for pair, _ in @limits {
        if pair.has(name) { fail Rejection.in_use(:limit(pair)) }
      }

      @tables.edit_value(tables => { _ = tables.swap_remove(name) })
    }
    :limit(pair) => {
      if not @limits.has(pair) { fail Rejection.missing(part) }
      @limits.edit_value(limits => { _ = limits.swap_remove(pair) })
    }
  }
}

inline fn put<K: Key + Copy + Owned, V: Copy + Owned>(
  edit parts: Frozen<Map<K, V>>,
  key: K,
  part: V,
) {
  parts.edit_value(all => { all[key] = part })
}
