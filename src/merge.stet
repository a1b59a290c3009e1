// Merges a session's edits with the commits that others have made since it began. In this file,
// `base` is the version that the session began from, `mine` has its edits, and `theirs` is the
// latest commit.
//
// An axis change conflicts with concurrent edits to any table that uses the axis. A table holds a
// copy of each of its axes, version included, so that rule comes to the three cases in `merge`.
part proofs/merge

import ./calibration { Calibration }
import ./former_axes { find_regrid_clash, regrids_from_changed_axis }
import ./rejection { Rejection }

pub fn merge(base: Calibration, mine: Calibration, theirs: Calibration) -> Calibration {
  // Independent changes are always merged, unless together they'd pass a quota.
  claim succeeds == (are_independent(base, mine, theirs) and fit_together(base, mine, theirs))

  // Neither side's work is lost.
  claim if succeeds {
    keeps_changes(base.axes, mine.axes, theirs.axes, result.axes)
      and keeps_changes(base.tables, mine.tables, theirs.tables, result.tables)
      and keeps_changes(base.limits, mine.limits, theirs.limits, result.limits)
  }

  // An axis change conflicts with concurrent edits to any table using it, whichever comes first.
  claim if succeeds {
    not edits_on_changed_axis(base, mine, theirs) and not edits_on_changed_axis(base, theirs, mine)
  }

  // That goes for a table that has been regridded off the axis too.
  claim if succeeds {
    not edits_from_changed_axis(base, mine, theirs)
      and not edits_from_changed_axis(base, theirs, mine)
      and not regrids_from_changed_axis(base, theirs, mine)
  }

  // A version that a committed part has had isn't given out by a later session.
  claim if succeeds { result.last_version >= theirs.last_version }

  if find_clash(base.axes, mine.axes, theirs.axes) is some(name) {
    fail Rejection.conflict(:axis(name))
  }

  if find_clash(base.tables, mine.tables, theirs.tables) is some(name) {
    fail Rejection.conflict(:table(name))
  }

  // Case 1: the table was on the axis in `base`. The side that changed the axis had to resample,
  // regrid or drop the table, so an edit by the other side has just been found as a clash.
  prove not edits_from_changed_axis(base, mine, theirs)
    and not edits_from_changed_axis(base, theirs, mine)

  if find_clash(base.limits, mine.limits, theirs.limits) is some(pair) {
    fail Rejection.conflict(:limit(pair))
  }

  // Case 2: the table joined the axis and left it again, in others' commits since `base`.
  if find_regrid_clash(base, mine, theirs) is some(name) { fail Rejection.conflict(:table(name)) }

  axes = combine(base.axes, mine.axes, theirs.axes)
  tables = combine(base.tables, mine.tables, theirs.tables)
  limits = combine(base.limits, mine.limits, theirs.limits)
  proof sizes_add_up(base.axes, mine.axes, theirs.axes, axes)
  proof sizes_add_up(base.tables, mine.tables, theirs.tables, tables)
  proof sizes_add_up(base.limits, mine.limits, theirs.limits, limits)

  // Case 3: one side made the table on the axis, or regridded it there. Its copy of the axis isn't
  // the changed one, so `Calibration.new` refuses that table as a conflict. It does the same for a
  // limit on a table that the other side dropped.
  Calibration(axes, tables, limits, theirs.last_version)
}

// No part was changed by both sides, and each is as the side that changed it left it.
pub spec fn keeps_changes<K: Key, V: Equal>(
  base: Map<K, V>,
  mine: Map<K, V>,
  theirs: Map<K, V>,
  merged: Map<K, V>,
) -> Bool {
  every key: K {
    (mine.get(key) == base.get(key) and merged.get(key) == theirs.get(key))
      or (theirs.get(key) == base.get(key) and merged.get(key) == mine.get(key))
  }
}

// `editor` made or edited a table on an axis that `changer` changed.
pub spec fn edits_on_changed_axis(
  base: Calibration,
  editor: Calibration,
  changer: Calibration,
) -> Bool {
  any name, table in editor.tables {
    base.tables.get(name) != table
      and (changer.axes.get(table.speed_axis) != base.axes.get(table.speed_axis)
        or changer.axes.get(table.load_axis) != base.axes.get(table.load_axis))
  }
}

// `editor` edited or dropped a table that began on an axis that `changer` changed.
pub spec fn edits_from_changed_axis(
  base: Calibration,
  editor: Calibration,
  changer: Calibration,
) -> Bool {
  any name, table in base.tables {
    editor.tables.get(name) != table
      and (changer.axes.get(table.speed_axis) != base.axes.get(table.speed_axis)
        or changer.axes.get(table.load_axis) != base.axes.get(table.load_axis))
  }
}

// `limiter` made or changed a limit on a table that `dropper` dropped.
spec fn limits_dropped_table(
  base: Calibration,
  limiter: Calibration,
  dropper: Calibration,
) -> Bool {
  any pair, limit in limiter.limits {
    base.limits.get(pair) != limit
      and ((base.tables.has(pair.lower) and not dropper.tables.has(pair.lower))
        or (base.tables.has(pair.upper) and not dropper.tables.has(pair.upper)))
  }
}

spec fn change_different_parts<K: Key, V: Equal>(
  base: Map<K, V>,
  mine: Map<K, V>,
  theirs: Map<K, V>,
) -> Bool {
  every key: K {
    mine.get(key) == base.get(key) or theirs.get(key) == base.get(key)
  }
}

pub spec fn are_independent(base: Calibration, mine: Calibration, theirs: Calibration) -> Bool {
  change_different_parts(base.axes, mine.axes, theirs.axes)
    and change_different_parts(base.tables, mine.tables, theirs.tables)
    and change_different_parts(base.limits, mine.limits, theirs.limits)
    and not edits_on_changed_axis(base, mine, theirs)
    and not edits_on_changed_axis(base, theirs, mine)
    and not regrids_from_changed_axis(base, theirs, mine)
    and not limits_dropped_table(base, mine, theirs)
    and not limits_dropped_table(base, theirs, mine)
}

pub spec fn fit_together(base: Calibration, mine: Calibration, theirs: Calibration) -> Bool {
  theirs.axes.size + mine.axes.size - base.axes.size <= 1_000
    and theirs.tables.size + mine.tables.size - base.tables.size <= 1_000
    and theirs.limits.size + mine.limits.size - base.limits.size <= 1_000
}

// Returns a part that both sides changed.
fn find_clash<K: Key + Copy + Owned, V: Equal>(
  base: Map<K, V>,
  mine: Map<K, V>,
  theirs: Map<K, V>,
) -> K? {
  claim (result is none) == change_different_parts(base, mine, theirs)

  for key in mine.keys() + base.keys() {
    if mine.get(key) != base.get(key) and theirs.get(key) != base.get(key) { return key }
  }

  none
}

fn combine<K: Key + Copy + Owned, V: Equal + Copy + Owned>(
  base: Map<K, V>,
  mine: Map<K, V>,
  theirs: Map<K, V>,
) -> Map<K, V> {
  claim every key: K {
    result.get(key) == if mine.get(key) == base.get(key) { theirs.get(key) } else { mine.get(key) }
  }

  var merged = copy theirs
  merged.retain((key, _) => mine.has(key) or not base.has(key))
  for key, value in mine {
    if base.get(key) != value { merged[key] = value }
  }

  merged
}
