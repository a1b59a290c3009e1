// One whole version of the controller's data. Versions share the tables that they have in common,
// so one is cheap to copy.
import ./axis { Axis }
import ./grid { Grid }
import ./numbers { Cell, Name }
import ./rejection { Rejection }
import ./table { Table }

// These quotas bound the server's memory, and the work of one request.
const max_axes = 1_000
const max_tables = 1_000

pub type Calibration {
  pub readonly axes: Map<Name, Axis> = Map(),
  pub readonly tables: Map<Name, Frozen<Table>> = Map(),
}
  // Every table is on the current points of the axes that it names.
  claim every _, table in @tables { is_on_axes(table, @axes) }

fn is_on_axes(table: Table, axes: Map<Name, Axis>) -> Bool {
  axes.get(table.speed_axis) == table.grid.speeds and axes.get(table.load_axis) == table.grid.loads
}

pub fn Calibration.empty() -> Calibration { Calibration {} }

// Puts parts together, if they agree with each other.
pub fn Calibration.new(
  take axes: Map<Name, Axis>,
  take tables: Map<Name, Frozen<Table>>,
) -> Calibration {
  claim if succeeds {
    identical(result.axes, axes) and identical(result.tables, tables)
  }

  if axes.size > max_axes or tables.size > max_tables { fail Rejection.full }
  for name, table in tables {
    if not is_on_axes(table, axes) { fail Rejection.conflict(:table(name)) }
  }

  Calibration { axes, tables }
}

pub fn Calibration.axis(self, name: Name) -> read Axis {
  @axes.get(name) else fail Rejection.missing(:axis(name))
}

pub fn Calibration.table(self, name: Name) -> Frozen<Table> {
  @tables.get(name) else fail Rejection.missing(:table(name))
}

pub fn Calibration.add_axis(edit self, name: Name, take axis: Axis) {
  if @axes.has(name) { fail Rejection.exists(:axis(name)) }
  if @axes.size >= max_axes { fail Rejection.full }
  @axes[name] = axis
}

pub fn Calibration.add_table(
  edit self,
  name: Name,
  speed_axis: Name,
  load_axis: Name,
  values: [Cell],
) {
  if @tables.has(name) { fail Rejection.exists(:table(name)) }
  if @tables.size >= max_tables { fail Rejection.full }
  grid = Grid(@axis(speed_axis), @axis(load_axis), values)
  @tables[name] = Frozen.of(Table { speed_axis, load_axis, grid })
}

// Replaces a table with an edited copy, which has to be on the same axes.
pub fn Calibration.update_table(edit self, name: Name, take edited: Table) {
  require @tables.has(name), is_on_axes(edited, @axes)

  edited.version += 1
  @tables[name] = Frozen.of(edited)
}
