// The committed calibration, which is saved with a row for each part, so that a commit writes only
// what it changed.
import server/saved_state
import server/store
import ./axis { Axis }
import ./calibration { Calibration }
import ./checks
import ./merge { merge }
import ./numbers { Margin, Name, Pair }
import ./rejection { Rejection }
import ./table { Table }

pub type State {
  pub readonly revision: Int = 0,  // The number of commits that have changed anything.
  axes: store.Table<Name, Axis> = store.Table(),
  tables: store.Table<Name, Frozen<Table>> = store.Table(),
  limits: store.Table<Pair, Margin> = store.Table(),
  last_version: Int = 0,
}

pub State is store.Tables

pub const database = saved_state.Database<State>.new()

pub State is saved_state.Stored {
  // This runs after every change, and nothing is saved if a rule is broken.
  fn rules(_before: State, after: State, edit tx: saved_state.Tx) {
    tx.guard_rule("the saved parts agree with each other", after.assemble() is not none)
  }
}

fn State.assemble(self) -> Calibration? {
  (axes, tables, limits) = (@axes.all().to_map(), @tables.all().to_map(), @limits.all().to_map())
  Calibration(axes, tables, limits, @last_version) catch _ { return none }
}

pub fn State.calibration(self) -> Calibration {
  @assemble() else panic("the store's rule keeps the saved parts in agreement")
}

// Commits the edits that turned `base` into `draft`, and returns the revision that has them. This
// is the only way to change the State.
pub fn State.commit(edit self, base: Calibration, draft: Calibration) -> Int {
  current = @calibration()
  next = merge(base, draft, current)
  if checks.find_violations(current, next).first() is some(violation) {
    fail Rejection.unsound(violation)
  }

  if next != current { @save(current, next) }
  @revision
}

fn State.save(edit self, current: Calibration, next: Calibration) {
  // No commit makes a sound calibration unsound.
  proved require if checks.is_sound(current) { checks.is_sound(next) }

  save_changes(edit @axes, current.axes, next.axes)
  save_changes(edit @tables, current.tables, next.tables)
  save_changes(edit @limits, current.limits, next.limits)
  @last_version = next.last_version
  @revision += 1
}

fn save_changes<K: store.SavedKey + Key, V: Copy + Owned + Equal>(
  edit rows: store.Table<K, V>,
  current: Map<K, V>,
  next: Map<K, V>,
) {
  for key, value in next {
    if current.get(key) != value { rows.put(key, value) }
  }

  for key, _ in current {
    if not next.has(key) { rows.remove(key) }
  }
}
