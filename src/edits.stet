// The commands that change a calibration.
import ./axis { Axis }
import ./calibration { Calibration }
import ./numbers { Cell, Name }

pub type Edit =
  | add_axis(name: Name, axis: Axis)
  | add_table(name: Name, speed_axis: Name, load_axis: Name, values: List<Cell>)

// Returns the reply.
pub fn apply(edit draft: Calibration, command: Edit) -> Text {
  match command {
    :add_axis(name, axis) => draft.add_axis(name, axis)
    :add_table(name, speed_axis, load_axis, values) =>
      draft.add_table(name, speed_axis, load_axis, values)
  }

  "OK"
}
