test "a commit, or a request that may be long, never counts as quick" {
  request = each(
    "COMMIT",
    "CHECK",
    "REPLAY",
    "DRIFT",
    "POINTS 1 1",
    "MOVE rpm 1 2",
    "INSERT rpm 1",
    "REMOVE rpm 1",
    "RESPACE rpm 1 2",
    "REGRID SET rpm map",
    "TABLES",
  )
  expect not is_quick("{each("", " ", "\t")}{request}{each("", " ")}")
}

expect is_quick("BEGIN") and is_quick("LOOKUP spark 0 0")
