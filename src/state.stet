// The saved calibration.
import server/saved_state
import server/store
import ./axis { Axis }
import ./numbers { Name }
import ./rejection { Rejection }

const max_axes = 1_000

pub type State { pub readonly axes: store.Table<Name, Axis> = store.Table() }

pub State is store.Tables

pub const database = saved_state.Database<State>.new()

pub State is saved_state.Stored {
  fn rules(_before: State, _after: State, edit _tx: saved_state.Tx) {}
}

pub fn State.add_axis(edit self, name: Name, take axis: Axis) {
  if @axes.has(name) { fail Rejection.exists(name) }
  if @axes.size() >= max_axes { fail Rejection.full }
  @axes.insert(name, axis)
}
