import sim

// Returns the words that a line is refused with.
fn refusal(line: Str) -> Text {
  _ = parse(line) catch rejection { return rejection.words() }
  "accepted"
}

test refusal {
  ""                                 => "unknown"
  "begin"                            => "unknown"
  "BEGIN now"                        => "args"
  "  LOOKUP\tspark  0 65535 "        => "accepted"
  "LOOKUP spark 0 65536"             => "overflow"
  "LOOKUP spark -1 0"                => "overflow"
  "LOOKUP spark 1.5 0"               => "bad"
  "SHOW a/b"                         => "bad"
  "AXIS rpm speed 1 1"               => "order"
  "AXIS rpm speed 1"                 => "size"
  "AXIS rpm heat 1 2"                => "bad"
  "SET a * * -2147483648 2147483647" => "accepted"
  "SET a * * 2147483648"             => "overflow"
  "SET a * * -99999999999999999999"  => "overflow"
  "INSERT rpm"                       => "args"
  "REMOVE rpm"                       => "args"
  "RESPACE rpm"                      => "args"
  "INSERT rpm 65536"                 => "overflow"
  "REMOVE rpm -1"                    => "overflow"
  "RESPACE rpm 1 2.5"                => "bad"
  "REGRID a rpm"                     => "args"
  "REGRID a rpm map air"             => "args"
  "REGRID a rpm a/b"                 => "bad"
  "REVERT"                           => "args"
  "REVERT a b"                       => "args"
  "REVERT a/b"                       => "bad"
  "RANGE a 2 1"                      => "order"
  "SLOPE a speed 1 0"                => "bad"
  "SLOPE a load -1 5"                => "bad"
  "SLOPE a load none"                => "accepted"
  "POINTS 1 2 3"                     => "args"
  "PAGE -1 5"                        => "bad"
  "PAGE 0 1001"                      => "size"
  "SET a * *"                        => "args"
  "SET a 1.. * 0"                    => "bad"
  "SCALE a 1..2 3 -0.000001"         => "accepted"
  "SCALE a * * 1.0000001"            => "bad"
  "SCALE a * * 1e3"                  => "bad"
  "SCALE a * * 99999999999999999999" => "overflow"
}

test "any bytes are parsed or refused, with no panic" (line: List<u8>) {
  _ = parse(line) catch rejection {
    expect not rejection.words().is_empty()
    return
  }
}

test "a commit, or a request that may be long, never counts as quick" {
  request = each(
    "COMMIT",
    "CHECK",
    "REPLAY",
    "DRIFT",
    "POINTS 1 1",
    "MOVE rpm 1 2",
    "INSERT rpm 1",
    "REMOVE rpm 1",
    "RESPACE rpm 1 2",
    "REGRID SET rpm map",
    "TABLES",
  )
  expect not is_quick("{each("", " ", "\t")}{request}{each("", " ")}")
}

expect is_quick("BEGIN") and is_quick("LOOKUP spark 0 0")
expect is_quick(" BEGIN\r") and is_quick("LOOKUP\tspark 0 0")

// It's asked in the connection's own task, where running out of memory would lose the session.
test "finding whether a line is quick takes no memory" {
  line = "SET spark * *{" 1".repeat(4096)}"
  var found = false
  expect sim.bytes_allocated(() => { found = is_quick(line) }) == 0
  expect found
}
