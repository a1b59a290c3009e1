// The commands that change a calibration.
import ./axis { Axis, Quantity, Reshape }
import ./calibration { Calibration }
import ./effects
import ./grid { Grid }
import ./numbers { Cell, Margin, Name, Pair }
import ./regions { Factor, Region }
import ./rejection { Part, Rejection }
import ./table { Range, Slope, Table }

pub type Edit =
  | add_axis(name: Name, axis: Axis)
  | add_table(name: Name, speed_axis: Name, load_axis: Name, values: List<Cell>)
  | set(table: Name, region: Region, values: List<Cell>)
  | scale(table: Name, region: Region, factor: Factor)
  | smooth(table: Name, region: Region)
  | reshape(axis: Name, change: Reshape)
  | regrid(table: Name, speed_axis: Name, load_axis: Name)
  | set_range(table: Name, range: Range)
  | set_slope(table: Name, along: Quantity, slope: Slope?)
  | set_limit(pair: Pair, margin: Margin)
  | drop(Part)
  | revert(table: Name)

// Returns the reply. `base` is the version that the draft began from.
pub fn apply(edit draft: Calibration, base: Calibration, command: Edit) -> Text {
  proved require base.last_version <= draft.last_version

  // A command that's refused changes nothing.
  claim if fails { identical(draft, old draft) }
  claim succeeds == effects.is_allowed(base, old draft, command)
  claim if succeeds { effects.is_carried_out(base, old draft, draft, command) }
  claim if succeeds { effects.gives_new_versions(old draft, draft, command) }
  claim effects.leaves_the_rest(old draft, draft, command)

  match command {
    :add_axis(name, axis) => {
      draft.add_axis(name, axis)
      "OK"
    }
    :add_table(name, speed_axis, load_axis, values) => {
      draft.add_table(name, speed_axis, load_axis, values)
      "OK"
    }
    :set(name, region, values) =>
      edit_region(edit draft, name, region, grid => regions.set(grid, region, values))
    :scale(name, region, factor) =>
      edit_region(edit draft, name, region, grid => regions.scale(grid, region, factor))
    :smooth(name, region) =>
      edit_region(edit draft, name, region, grid => regions.smooth(grid, region))
    :reshape(name, change) => "OK {draft.reshape_axis(name, change)}"
    :regrid(name, speed_axis, load_axis) => {
      draft.regrid(base, name, speed_axis, load_axis)
      "OK"
    }
    :set_range(name, range) => {
      draft.update_table(name, Table { ..draft.table(name).value, range })
      "OK"
    }
    :set_slope(name, along, slope) => {
      table = draft.table(name).value
      draft.update_table(name, match along {
        :speed => Table { ..table, speed_slope: slope }
        :load => Table { ..table, load_slope: slope }
      })

      "OK"
    }
    :set_limit(pair, margin) => {
      draft.set_limit(pair, margin)
      "OK"
    }
    :drop(part) => {
      draft.drop(part)
      "OK"
    }
    :revert(name) => {
      draft.revert_table(base, name)
      "OK"
    }
  }
}

// Replies with the number of cells in the region.
inline fn edit_region(
  edit draft: Calibration,
  name: Name,
  region: Region,
  edited: fn(Grid) -> Grid fails Rejection,
) -> Text {
  table = draft.table(name)
  draft.update_table(name, Table { ..table.value, grid: edited(table.grid) })
  "OK {region.cell_count(table.grid)}"
}
