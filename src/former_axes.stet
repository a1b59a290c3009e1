// A table's former axes are those that it has been regridded from. They let the merge find one
// conflict that comparing versions would miss.
//
// Say that a session changes an axis. While it's open, one commit puts a table on that axis, and
// another regrids it off again. That regrid conflicts with the session, yet the table isn't on the
// axis in the session's base, in its draft or in the latest commit. So a regrid records, in the
// table, the axes that it was on when the regrid's own session began. Each record has the draft's
// last version, which tells a new regrid from one that was already in the base.
//
// `base`, `mine` and `theirs` are as in merge.stet.
import ./calibration { Calibration }
import ./numbers { Name }
import ./table { FormerAxis }

// Returns the former axes that the draft's named table has once it's regridded.
pub fn former_axes_after_regrid(
  base: Calibration,
  draft: Calibration,
  name: Name,
) -> Frozen<List<FormerAxis>> {
  recorded = draft.table(name).former_axes

  // A new table records none. It was on the axes that it leaves only partway through this session,
  // so no commit has had it there.
  original = base.tables.get(name) else return recorded

  // Each axis is listed once. A dropped one is forgotten, as any change to it conflicts with the
  // drop.
  var axes =
    recorded.filter(axis => draft.axes.has(axis.name) and not original.uses_axis(axis.name))
  axes.push(FormerAxis { name: original.speed_axis, version: draft.last_version })
  axes.push(FormerAxis { name: original.load_axis, version: draft.last_version })
  Frozen.of(axes)
}

// Returns a table that others have regridded from an axis that this session changed or dropped.
pub fn find_regrid_clash(base: Calibration, mine: Calibration, theirs: Calibration) -> Name? {
  claim (result is not none) == regrids_from_changed_axis(base, theirs, mine)

  for name, table in theirs.tables {
    if base.tables.get(name) == table { continue }
    for former in table.former_axes.value {
      if base.axes.get(former.name) is some(axis) and mine.axes.get(former.name) != axis {
        is_old = base.tables.get(name) is some(was) and was.former_axes.has(former)
        if not is_old { return name }
      }
    }
  }

  none
}

// A commit since `base` regridded a table from an axis that `mine` changed or dropped. An earlier
// one may have put the table on that axis, so `base` needn't have it there.
pub spec fn regrids_from_changed_axis(
  base: Calibration,
  theirs: Calibration,
  mine: Calibration,
) -> Bool {
  any name, table in theirs.tables {
    any former in table.former_axes.value {
      base.axes.has(former.name)
        and mine.axes.get(former.name) != base.axes.get(former.name)
        and not (base.tables.get(name) is some(was) and was.former_axes.has(former))
    }
  }
}
