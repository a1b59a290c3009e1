// Runs operating points through the old and new versions of tables, and ranks the differences.
import ./calibration { Calibration }
import ./comparison { changed_tables }
import ./numbers { Cell, Name, OperatingPoint }
import ./rejection { Rejection }

// `table` is an index into the report's tables.
data Difference { table: Size, at: OperatingPoint, before: Cell, after: Cell }

fn Difference.size(self) -> Int { (Int(@after) - @before).abs() }

pub type Report {
  tables: List<Name>,
  // The largest come first. Ties are in order of table, speed and load.
  largest: List<Difference>,
  // The number of lookups that differed, including those that weren't kept.
  pub readonly total: Int,
}
  claim every difference in @largest { difference.table < @tables.size }

// The report keeps at most `keep` differences.
pub fn replay(
  before: Calibration,
  after: Calibration,
  names: [Name],
  points: Set<OperatingPoint>,
  keep: Size,
) -> Report {
  require keep >= 1

  // A report always stands for some points, and a replay that has some is refused only for a name.
  claim succeeds
    == (points.size > 0
      and every name in names { before.tables.has(name) and after.tables.has(name) })

  tables = changed_tables(before, after, names)
  if points.is_empty() { fail Rejection.empty }
  ordered_points = points.keys().sorted()

  // Lookups are made in the order that breaks ties, so once `keep` differences have been found, a
  // later one has to be strictly larger than the least of them to matter.
  var largest = List<Difference>(), size_to_beat = 0, total = 0
  for table, name in tables {
    invariant every found in largest { found.table < tables.size }

    (old_table, new_table) = (before.table(name), after.table(name))
    for at in ordered_points {
      difference = Difference {
        table,
        at,
        before: old_table.grid.lookup(at.speed, at.load),
        after: new_table.grid.lookup(at.speed, at.load),
      }

      if difference.size() > 0 { total += 1 }
      if difference.size() > size_to_beat { largest.push(difference) }
      if largest.size == 2 * keep {
        keep_largest(edit largest, keep)
        size_to_beat = largest[keep - 1].size()
      }
    }
  }

  keep_largest(edit largest, keep)
  Report { tables, largest, total }
}

fn keep_largest(edit differences: List<Difference>, keep: Size) {
  claim differences.size == min((old differences).size, keep)
  claim every kept in differences { (old differences).has(kept) }

  differences.sort_by_int(difference => -difference.size())
  differences.truncate(keep)
}

pub fn Report.kept(self) -> Size { @largest.size }

// Returns a line for each of the `count` differences that follow the `skip` largest.
pub fn Report.page(self, skip: Size, count: Size) -> List<Text> {
  if skip >= @largest.size { return [] }
  @largest[skip..].first_items(count).map(difference => {
    Difference { table, at, before, after } = difference
    "{@tables[table]} {at.speed} {at.load} {before} {after} {Int(after) - before}"
  })
}
