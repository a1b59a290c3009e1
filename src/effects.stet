// What each edit has to do, as README.md describes it. None of this runs: `edits.apply` is proved
// to meet it. `base` is the version that the session began from.
import ./axis { Axis, is_reshaped }
import ./calibration { Calibration }
import ./edits { Edit }
import ./grid { is_resampling }
import ./numbers { Name, Pair }
import ./regions { is_scaled, is_set, is_smoothed, products_fit }
import ./rejection { Part }
import ./table { Table }

// ## When an edit is accepted

pub spec fn is_allowed(base: Calibration, draft: Calibration, command: Edit) -> Bool {
  match command {
    :add_axis(name, _) => not draft.axes.has(name) and draft.axes.size < 1_000
    :add_table(name, speed_axis, load_axis, values) => not draft.tables.has(name)
      and draft.tables.size < 1_000
      and draft.axes.get(speed_axis) is some(speeds)
      and speeds.quantity is :speed
      and draft.axes.get(load_axis) is some(loads)
      and loads.quantity is :load
      and (values.size == 1 or values.size == loads.points.size * speeds.points.size)
    :set(name, region, values) => draft.tables.get(name) is some(table)
      and region.area(table.grid) > 0
      and (values.size == 1 or values.size == region.area(table.grid))
    :scale(name, region, factor) => draft.tables.get(name) is some(table)
      and region.area(table.grid) > 0
      and products_fit(table.grid, region, factor)
    :smooth(name, region) => draft.tables.get(name) is some(table) and region.area(table.grid) > 0
    :reshape(name, change) => draft.axes.get(name) is some(axis) and axis.can_reshape(change)
    :regrid(name, speed_axis, load_axis) => draft.tables.has(name)
      and draft.axes.get(speed_axis) is some(speeds)
      and speeds.quantity is :speed
      and draft.axes.get(load_axis) is some(loads)
      and loads.quantity is :load
    :set_range(name, _) | :set_slope(name, _, _) => draft.tables.has(name)
    :set_limit(pair, _) => draft.tables.has(pair.lower)
      and draft.tables.has(pair.upper)
      and pair.lower != pair.upper
      and (draft.limits.has(pair) or draft.limits.size < 1_000)
    :drop(:axis(name)) => draft.axes.has(name)
      and every _, table in draft.tables { not is_on_axis(table, name) }
    :drop(:table(name)) => draft.tables.has(name)
      and every pair, _ in draft.limits { pair.lower != name and pair.upper != name }
    :drop(:limit(pair)) => draft.limits.has(pair)
    :revert(name) => draft.tables.has(name)
      and base.tables.get(name) is some(original)
      and draft.axes.get(original.speed_axis) is some(speeds)
      and are_alike(speeds, original.grid.speeds)
      and draft.axes.get(original.load_axis) is some(loads)
      and are_alike(loads, original.grid.loads)
  }
}

spec fn is_on_axis(table: Table, name: Name) -> Bool {
  table.speed_axis == name or table.load_axis == name
}

spec fn are_alike(first: Axis, second: Axis) -> Bool {
  first.quantity == second.quantity and first.points == second.points
}

// ## What it changes

pub spec fn is_carried_out(
  base: Calibration,
  before: Calibration,
  after: Calibration,
  command: Edit,
) -> Bool {
  match command {
    :add_axis(name, axis) => after.axes.get(name) is some(added)
      and added.quantity == axis.quantity
      and added.points == axis.points
    :add_table(name, speed_axis, load_axis, values) => after.tables.get(name) is some(table)
      and table.grid.holds(values)
      and table == Table { speed_axis, load_axis, grid: table.grid, version: table.version }
    :set(name, _, _)
      | :scale(name, _, _)
      | :smooth(name, _)
      | :regrid(name, _, _)
      | :set_range(name, _)
      | :set_slope(name, _, _) => before.tables.get(name) is some(was)
        and after.tables.get(name) is some(now)
        and is_edited_table(was, now, command)
    :reshape(name, change) => before.axes.get(name) is some(axis)
      and after.axes.get(name) is some(reshaped)
      and is_reshaped(axis, reshaped, change)
      and every table, was in before.tables {
        if is_on_axis(was, name) {
          after.tables.get(table) is some(now) and is_edited_table(was, now, command)
        }
      }
    :set_limit(pair, margin) => after.limits.get(pair) is some(limit) and limit.margin == margin
    :drop(:axis(name)) => not after.axes.has(name)
    :drop(:table(name)) => not after.tables.has(name)
    :drop(:limit(pair)) => not after.limits.has(pair)
    :revert(name) => base.tables.get(name) is some(original)
      and after.tables.get(name) is some(now)
      and now == Table { ..original.value, grid: now.grid, version: now.version }
      and now.grid.rows == original.grid.rows
      and are_alike(now.grid.speeds, original.grid.speeds)
      and are_alike(now.grid.loads, original.grid.loads)
      // The merge sees no edit to it, unless one to an axis still stands.
      and if before.axes.get(original.speed_axis) == base.axes.get(original.speed_axis)
          and before.axes.get(original.load_axis) == base.axes.get(original.load_axis) {
            now == original
          } else {
            now.version > before.last_version
          }
  }
}

// An edit to the cells keeps every rule, and an edit to a rule keeps the cells and the other rules.
spec fn is_edited_table(was: Table, now: Table, command: Edit) -> Bool {
  kept = Table { ..was, version: now.version }
  keeps_rules = now == Table { ..kept, grid: now.grid }
  match command {
    :set(_, region, values) => keeps_rules and is_set(was.grid, now.grid, region, values)
    :scale(_, region, factor) => keeps_rules and is_scaled(was.grid, now.grid, region, factor)
    :smooth(_, region) => keeps_rules and is_smoothed(was.grid, now.grid, region)
    :reshape(_, _) => keeps_rules and is_resampling(was.grid, now.grid)
    :regrid(_, speed_axis, load_axis) => is_resampling(was.grid, now.grid)
      and now
        == Table { ..kept, speed_axis, load_axis, grid: now.grid, former_axes: now.former_axes }
    :set_range(_, range) => now == Table { ..kept, range }
    :set_slope(_, :speed, slope) => now == Table { ..kept, speed_slope: slope }
    :set_slope(_, :load, slope) => now == Table { ..kept, load_slope: slope }
    else => false
  }
}

// Each part that the command makes or edits gets a version that no part has had. A reverted table's
// is given above.
pub spec fn gives_new_versions(before: Calibration, after: Calibration, command: Edit) -> Bool {
  after.last_version >= before.last_version and every part: Part {
    if touches(before, command, part)
        and not reverts(command, part)
        and after.version_of(part) is some(version) {
      version > before.last_version
    }
  }
}

pub spec fn reverts(command: Edit, part: Part) -> Bool {
  command is :revert(name) and part == :table(name)
}

// ## What it leaves alone

pub spec fn leaves_the_rest(before: Calibration, after: Calibration, command: Edit) -> Bool {
  (every name: Name {
    touches_axis(command, name) or after.axes.get(name) == before.axes.get(name)
  })
    and (every name: Name {
      touches_table(before, command, name) or after.tables.get(name) == before.tables.get(name)
    })
    and every pair: Pair {
      touches_limit(command, pair) or after.limits.get(pair) == before.limits.get(pair)
    }
}

pub spec fn touches(draft: Calibration, command: Edit, part: Part) -> Bool {
  match part {
    :axis(name) => touches_axis(command, name)
    :table(name) => touches_table(draft, command, name)
    :limit(pair) => touches_limit(command, pair)
  }
}

spec fn touches_axis(command: Edit, axis: Name) -> Bool {
  match command {
    :add_axis(name, _) | :reshape(name, _) | :drop(:axis(name)) => name == axis
    else => false
  }
}

spec fn touches_table(draft: Calibration, command: Edit, table: Name) -> Bool {
  match command {
    :add_table(name, _, _, _) | :drop(:table(name)) | :revert(name) => name == table
    :set(name, _, _) | :scale(name, _, _) | :smooth(name, _) => name == table
    :regrid(name, _, _) | :set_range(name, _) | :set_slope(name, _, _) => name == table
    :reshape(axis, _) => draft.tables.get(table) is some(found) and is_on_axis(found, axis)
    else => false
  }
}

spec fn touches_limit(command: Edit, limit: Pair) -> Bool {
  match command {
    :set_limit(pair, _) | :drop(:limit(pair)) => pair == limit
    else => false
  }
}
