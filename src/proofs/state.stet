// Proves that the rows of a calibration are put together as that calibration again.
part of state

spec fn are_parts_of(
  whole: Calibration,
  axes: Map<Name, Axis>,
  tables: Map<Name, Frozen<Table>>,
  limits: Map<Pair, Limit>,
) -> Bool {
  axes == whole.axes
    and tables == whole.tables
    and limits == whole.limits
    and can_be_joined(axes, tables, limits)
    and has_versions_up_to(whole.last_version, axes, tables, limits)
}

proof fn parts_are_equal(
  whole: Calibration,
  axes: Map<Name, Axis>,
  tables: Map<Name, Frozen<Table>>,
  limits: Map<Pair, Limit>,
) {
  require every name: Name { axes.get(name) == whole.axes.get(name) }
  require every name: Name { tables.get(name) == whole.tables.get(name) }
  require every pair: Pair { limits.get(pair) == whole.limits.get(pair) }

  claim are_parts_of(whole, axes, tables, limits)

  maps_are_equal(axes, whole.axes)
  maps_are_equal(tables, whole.tables)
  maps_are_equal(limits, whole.limits)
}

proof fn maps_are_equal<K: Key + Copy + Owned, V: Equal>(a: Map<K, V>, b: Map<K, V>) {
  require every key: K { a.get(key) == b.get(key) }

  claim a == b, a.size == b.size
}

proof fn equality_is_mutual(a: Calibration, b: Calibration) {
  claim if a == b { b == a }
}
