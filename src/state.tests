fn with_one_table() -> State {
  var draft = Calibration.empty(), state = State {}
  draft.add_axis("rpm", Axis(:speed, [1000, 2000]))
  draft.add_axis("map", Axis(:load, [200, 600]))
  draft.add_table("spark", "rpm", "map", [0])
  expect state.commit(Calibration.empty(), draft) == 1
  state
}

// No commit breaks the store's rule, so this breaks it on purpose.
test "an axis can't be saved without its tables" {
  before = with_one_table()
  var after = copy before, tx = saved_state.fake_tx("", Moment.epoch())
  after.axes.put("rpm", Axis(:speed, [1000, 1500, 2000]))
  saved_state.run_rules(before, after, edit tx)
  expect tx.broken_rule is not none
}

test "a table gets a new version, even in data that was saved without the last one" {
  base = State { ..with_one_table(), last_version: 0 }.calibration()
  var draft = copy base
  draft.update_table("spark", base.table("spark").value)
  expect draft.table("spark").version > base.table("spark").version
}
