// Counts the parts of a merge, so that its claims can say when it passes a quota.
part of merge

proof fn sizes_add_up<K: Key + Copy + Owned, V: Equal>(
  base: Map<K, V>,
  mine: Map<K, V>,
  theirs: Map<K, V>,
  merged: Map<K, V>,
) {
  require keeps_changes(base, mine, theirs, merged)

  claim merged.size + base.size == mine.size + theirs.size

  (left, right) = (merged.keys() + base.keys(), mine.keys() + theirs.keys())
  prove every key: K { left.count_of(key) == right.count_of(key) } by {
    key_counts_once(base, key)
    key_counts_once(mine, key)
    key_counts_once(theirs, key)
    key_counts_once(merged, key)
  }

  permutation_size(left, right)
}

proof fn key_counts_once<K: Key + Copy + Owned, V: Equal>(map: Map<K, V>, key: K) {
  claim map.keys().count_of(key) == Int(map.has(key))
}
