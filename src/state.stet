// The committed calibration, which is saved with a row for each part, so that a commit writes only
// what it changed.
part proofs/state

import server/saved_state
import server/store
import ./axis { Axis }
import ./calibration { Calibration, can_be_joined, has_versions_up_to }
import ./checks
import ./limit { Limit }
import ./merge { merge }
import ./numbers { Name, Pair }
import ./rejection { Rejection }
import ./table { Table }

pub type State {
  pub readonly revision: Int = 0,  // The number of commits that have changed anything.
  axes: store.Table<Name, Axis> = store.Table(),
  tables: store.Table<Name, Frozen<Table>> = store.Table(),
  limits: store.Table<Pair, Limit> = store.Table(),
  last_version: Int = 0,
}

pub State is store.Tables

pub const database = saved_state.Database<State>.new()

pub State is saved_state.Stored {
  // This runs after every change, and nothing is saved if a rule is broken.
  fn rules(before: State, after: State, edit tx: saved_state.Tx) {
    tx.guard_rule("the saved parts agree with each other", after.assemble() is not none)

    // A new store is sound, and so by this every later one is. The check of a commit relies on that
    // when it skips the parts that haven't changed.
    if not tx.skips_proof {
      proved require if before.is_sound() { after.is_sound() }
    }
  }
}

// The saved rows keep every range, slope and limit.
spec fn State.is_sound(self) -> Bool {
  (every name: Name {
    if @tables.row(name) is some(table) { checks.keeps_own_rules(table) }
  })
    and every pair: Pair {
      if @limits.row(pair) is some(rule) {
        @tables.row(pair.lower) is some(lower)
          and @tables.row(pair.upper) is some(upper)
          and limit.holds_on_grid_lines(lower.grid, upper.grid, rule.margin)
      }
    }
}

pub proof fn new_store_is_sound() { claim State {}.is_sound() }

// There's a row for each part of the calibration, and no other row.
spec fn State.has_rows_of(self, calibration: Calibration) -> Bool {
  rows_match(@axes, calibration.axes)
    and rows_match(@tables, calibration.tables)
    and rows_match(@limits, calibration.limits)
}

spec fn rows_match<K: store.SavedKey + Key, V: Copy + Owned + Equal>(
  rows: store.Table<K, V>,
  parts: Map<K, V>,
) -> Bool {
  every key: K { rows.row(key) == parts.get(key) }
}

fn State.assemble(self) -> Calibration? {
  claim if result is some(calibration) { @has_rows_of(calibration) }
  claim every saved: Calibration {
    if @has_rows_of(saved) and @last_version == saved.last_version { result == saved }
  }

  (axes, tables, limits) = (@axes.all().to_map(), @tables.all().to_map(), @limits.all().to_map())
  prove every saved: Calibration {
    if @has_rows_of(saved) { are_parts_of(saved, axes, tables, limits) }
  } by {
    if @has_rows_of(saved) { parts_are_equal(saved, axes, tables, limits) }
  }

  Calibration(axes, tables, limits, @last_version) catch _ { return none }
}

pub fn State.calibration(self) -> Calibration {
  claim @has_rows_of(result)
  claim if @is_sound() { checks.is_sound(result) }

  @assemble() else panic("the store's rule keeps the saved parts in agreement")
}

pub fn State.table(self, name: Name) -> Frozen<Table> {
  @tables.get(name) else fail Rejection.missing(:table(name))
}

// Commits the edits that turned `base` into `draft`, and returns the revision that has them. This
// is the only way to change the State.
pub fn State.commit(edit self, base: Calibration, draft: Calibration) -> Int {
  // It's refused only if the merge is, or if the merged calibration would break a rule.
  claim if checks.is_sound((old self).calibration()) {
    succeeds
      == (merge(base, draft, (old self).calibration()) returns merged and checks.is_sound(merged))
  }

  claim if fails { identical(self, old self) }
  claim if (old self).is_sound() { @is_sound() }

  // The saved rows read back as just what was merged and checked.
  claim if succeeds and @assemble() returns assembled {
    assembled is some(saved) and saved == merge(base, draft, (old self).calibration())
  }

  // The revision counts the commits that change something.
  claim if succeeds {
    is_same = merge(base, draft, (old self).calibration()) == (old self).calibration()
    result == @revision
      and if is_same { identical(self, old self) } else { @revision == old @revision + 1 }
  }

  current = @calibration()
  next = merge(base, draft, current)
  if checks.find_violations(current, next).first() is some(violation) {
    fail Rejection.unsound(violation)
  }

  proof equality_is_mutual(next, current)
  if next != current { @save(current, next) }
  @revision
}

fn State.save(edit self, current: Calibration, next: Calibration) {
  proved require @has_rows_of(current)

  // No commit makes a sound calibration unsound.
  proved require if checks.is_sound(current) { checks.is_sound(next) }

  claim @has_rows_of(next), @last_version == next.last_version

  save_changes(edit @axes, current.axes, next.axes)
  save_changes(edit @tables, current.tables, next.tables)
  save_changes(edit @limits, current.limits, next.limits)
  @last_version = next.last_version
  @revision += 1
}

fn save_changes<K: store.SavedKey + Key, V: Copy + Owned + Equal>(
  edit rows: store.Table<K, V>,
  current: Map<K, V>,
  next: Map<K, V>,
) {
  proved require rows_match(rows, current)

  claim rows_match(rows, next)

  for key, value in next {
    invariant every other: K {
      rows.row(other)
        == if next.has(other) and not _rest.has(other) {
          next.get(other)
        } else {
          current.get(other)
        }
    }

    if current.get(key) != value { rows.put(key, value) }
  }

  for key, _ in current {
    invariant every other: K {
      rows.row(other) == next.get(other) or (_rest.has(other) and not next.has(other))
    }

    if not next.has(key) { rows.remove(key) }
  }
}
