// The ranges, slopes and limits that a commit has to keep.
import server/scenarios
import ./helpers {
  coarse_axis, commit_at_once, fuel_table, send, send_all, set_up, set_up_and_begin, spark_limit,
  spark_range, with_server,
}

with scenarios

// ## Ranges and slopes

test "a commit is refused while it breaks a range or a slope, and the session can mend it" {
  with_server(() => {
    set_up([fuel_table])
    send_all("owner", [
      "BEGIN",
      "RANGE spark 50 300",
      "SLOPE spark speed 1 10",
      "SLOPE spark load 20 100",
      "COMMIT",
    ])
    expect send("ann", "RULES spark") == "LIST 3\nrange 50 300\nslope speed 1 10\nslope load 20 100"

    send_all("ann", [
      "BEGIN",
      "SET spark 1000 200 99",
      "SET spark 2000 600 119",
      "SET spark 4000 200 301",
    ])
    expect send("ann", "CHECK")
      == "LIST 3\nrange spark 4000 200 301\nslope spark speed 2000 200 101\nslope spark load 2000 600 -81"
    expect send("ann", "COMMIT") == "ERR range spark 4000 200 301"
    expect send("bo", "LOOKUP spark 4000 200") == "OK 300"

    send_all("ann", ["SET spark * 200 100 199 300"])
    expect send("ann", "CHECK") == "LIST 0"
    expect send("ann", "COMMIT") == "OK 3"
  })
}

test "a move is refused if rounding makes a resampled table too steep" {
  with_server(() => {
    set_up([fuel_table])
    send_all("owner", ["BEGIN", "SLOPE spark speed 1 10", "COMMIT"])
    send_all("ann", ["BEGIN", "MOVE rpm 2000 1005"])
    expect send("ann", "COMMIT") == "ERR slope spark speed 1005 200 1"
    send_all("ann", ["SLOPE spark speed none", "COMMIT"])
  })
}

test "an insertion isn't committed if its rounding breaks a slope" {
  with_server(() => {
    set_up_and_begin([coarse_axis, spark_limit])
    send_all("ann", ["SLOPE spark speed 1 10"])
    expect send("ann", "CHECK") == "LIST 0"
    expect send("ann", "INSERT rpm 1005") == "OK 2"
    expect send("ann", "DRIFT") == "LIST 1\nspark 1005 200 1"
    expect send("ann", "COMMIT") == "ERR slope spark speed 1005 200 1"
  })
}

// ## Limits

test "two changes that each keep a limit, but break it together, aren't both committed" {
  with_server(() => {
    set_up([fuel_table])
    send_all("owner", ["BEGIN", "LIMIT spark knock 5", "COMMIT"])
    send_all("ann", ["BEGIN", "SET spark 4000 200 315"])
    send_all("bo", ["BEGIN", "SET knock * * 305"])
    for client in ["ann", "bo"] { expect send(client, "CHECK") == "LIST 0" }
    expect commit_at_once() == ["ERR limit spark knock 4000 200 15", "OK 3"]
  })
}

test "a move is refused if it takes away the peak of a table that limits another" {
  with_server(() => {
    set_up([fuel_table])
    send_all("owner", [
      "BEGIN",
      "SET fuel * * 0 400 0 400",
      "TABLE cap rpm map 400",
      "SET cap 1000 * 0",
      "LIMIT fuel cap 0",
      "COMMIT",
    ])
    expect send("ann", "RULES cap") == "LIST 2\nrange -2147483648 2147483647\nlimit fuel cap 0"
    send_all("ann", ["BEGIN", "MOVE rpm 4000 6000", "MOVE rpm 2000 5500"])
    expect send("ann", "COMMIT") == "ERR limit fuel cap 5000 200 45"
  })
}

test "a regrid isn't committed if it breaks a limit" {
  with_server(() => {
    set_up_and_begin([coarse_axis, spark_limit])
    send_all("ann", ["SET knock * * 110 210 310 110 210 310"])
    expect send("ann", "COMMIT") == "OK 2"
    send_all("ann", ["BEGIN", "REGRID knock coarse map"])
    expect send("ann", "COMMIT") == "ERR limit spark knock 2000 200 34"
  })
}

test "a revert isn't committed if it breaks a limit" {
  with_server(() => {
    set_up_and_begin([coarse_axis, spark_range, spark_limit])
    send_all("ann", ["SET knock * * 400", "SET spark 4000 200 380", "LIMIT spark knock 20"])
    expect send("ann", "CHECK") == "LIST 0"
    expect send("ann", "REVERT knock") == "OK"
    expect send("ann", "COMMIT") == "ERR limit spark knock 4000 200 80"
  })
}

test "two tables can limit each other" {
  with_server(() => {
    set_up_and_begin([spark_range, spark_limit])
    send_all("ann", ["LIMIT knock spark -269"])
    expect send("ann", "RULES spark")
      == "LIST 3\nrange 0 400\nlimit knock spark -269\nlimit spark knock 10"
    expect send("ann", "COMMIT") == "ERR limit knock spark 1000 600 1"
    send_all("ann", ["LIMIT knock spark -270"])
    expect send("ann", "COMMIT") == "OK 2"
  })
}

test "a limit doesn't conflict with an edit to its table, but the two have to agree" {
  with_server(() => {
    set_up_and_begin([spark_range, spark_limit])
    send_all("ann", ["LIMIT spark knock 20"])
    send_all("bo", ["BEGIN", "SET spark 4000 200 305"])
    expect send("bo", "COMMIT") == "OK 2"
    expect send("ann", "LOOKUP spark 4000 200") == "OK 300"
    expect send("ann", "CHECK") == "LIST 1\nlimit spark knock 4000 200 5"
    expect send("ann", "COMMIT") == "ERR limit spark knock 4000 200 5"
    send_all("ann", ["LIMIT spark knock 15"])
    expect send("ann", "COMMIT") == "OK 3"
  })
}
