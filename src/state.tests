// No commit breaks the store's rule, so this breaks it on purpose.
test "an axis can't be saved without its tables" {
  var draft = Calibration.empty(), before = State {}
  draft.add_axis("rpm", Axis(:speed, [1000, 2000]))
  draft.add_axis("map", Axis(:load, [200, 600]))
  draft.add_table("spark", "rpm", "map", [0])
  expect before.commit(Calibration.empty(), draft) == 1

  var after = copy before, tx = saved_state.fake_tx("", Moment.epoch())
  after.axes.put("rpm", Axis(:speed, [1000, 1500, 2000]))
  saved_state.run_rules(before, after, edit tx)
  expect tx.broken_rule is not none
}
