// Which concurrent sessions conflict at COMMIT, and which are merged.
import tasks
import server/scenarios
import ./helpers {
  coarse_axis, commit_at_once, commit_in_either_order, either_order, fuel_table, round_trips, send,
  send_all, set_up, set_up_and_begin, spark_limit, spark_range, with_server,
}

with scenarios

// ## Two changes to one part

test "when three sessions make the same table at once, one commits and the others conflict" {
  with_server(() => {
    set_up([fuel_table])
    for i in 0..3 { send_all("client{i}", ["BEGIN", "TABLE boost rpm map {i}"]) }
    replies = simulate(only: [], () => tasks.map_index(3, i => send("client{i}", "COMMIT")))
    expect replies.sorted() == ["ERR conflict table boost", "ERR conflict table boost", "OK 2"]
    winner = replies.find("OK 2") else panic("one has committed")
    expect send("owner", "LOOKUP boost 0 0") == "OK {winner}"
  })
}

test "edits to one table conflict, even if one leaves its cells as they were" {
  with_server(() => {
    set_up([fuel_table])
    send_all("ann", ["BEGIN", "SET knock * * 320"])
    send_all("bo", ["BEGIN", "SET knock 1000 200 300"])
    expect commit_in_either_order() == ["OK 2", "ERR conflict table knock"]
  })
}

test "making a table again as it was conflicts with an edit to it, whichever is committed first" {
  with_server(() => {
    set_up([fuel_table])
    send_all("ann", ["BEGIN", "DROP TABLE knock", "TABLE knock rpm map 320"])
    send_all("bo", ["BEGIN", each("SET knock * * 400", "MOVE rpm 2000 2500", "DROP TABLE knock")])
    expect commit_in_either_order() == ["OK 2", "ERR conflict table knock"]
  })
}

test "an edit conflicts with a table that one commit dropped and another made again as it was" {
  with_server(() => {
    set_up([fuel_table])
    send_all("ann", ["BEGIN", "SET fuel * * 0"])
    send_all("bo", ["BEGIN", "DROP TABLE fuel", "COMMIT"])
    send_all("bo", ["BEGIN", "TABLE fuel coarse map 10 20 30 40", "COMMIT"])
    expect send("ann", "COMMIT") == "ERR conflict table fuel"
  })
}

test "making an axis again as it was conflicts with a change to it, whichever is committed first" {
  with_server(() => {
    send_all("owner", ["BEGIN", "AXIS rpm speed 1000 2000", "COMMIT"])
    send_all("ann", ["BEGIN", "DROP AXIS rpm", "AXIS rpm speed 1000 2000"])
    send_all("bo", ["BEGIN", each("DROP AXIS rpm", "MOVE rpm 2000 2500")])
    expect commit_in_either_order() == ["OK 2", "ERR conflict axis rpm"]
  })
}

test "two changes to one limit conflict" {
  with_server(() => {
    set_up([fuel_table])
    send_all("ann", ["BEGIN", "LIMIT spark knock 5"])
    send_all("bo", ["BEGIN", "LIMIT spark knock 0", "COMMIT"])
    expect send("ann", "COMMIT") == "ERR conflict limit spark knock"
  })
}

test "setting a limit as it was conflicts with a change to it, whichever is committed first" {
  with_server(() => {
    set_up([fuel_table])
    send_all("owner", ["BEGIN", "LIMIT spark knock 5", "COMMIT"])
    send_all("ann", ["BEGIN", "LIMIT spark knock 5"])
    send_all("bo", ["BEGIN", each("DROP LIMIT spark knock", "LIMIT spark knock -100")])
    expect commit_in_either_order() == ["OK 3", "ERR conflict limit spark knock"]
  })
}

test "a drop conflicts with a concurrent use of that part, whichever is committed first" {
  with_server(() => {
    set_up([fuel_table])
    (use, part) = each(
      ("SET fuel * * 1", "table fuel"),
      ("LIMIT fuel knock 0", "limit fuel knock"),
      ("TABLE idle coarse map 0", "table idle"),
    )
    send_all("ann", ["BEGIN", "DROP TABLE fuel", "DROP AXIS coarse"])
    send_all("bo", ["BEGIN", use])
    (first, second) = either_order()
    expect send(first, "COMMIT") == "OK 2"
    expect send(second, "CHECK") == "ERR conflict {part}"
    expect send(second, "COMMIT") == "ERR conflict {part}"
  })
}

// ## Axis changes

test "an axis change and an edit to a table on it conflict, whichever is committed first" {
  with_server(() => {
    set_up([fuel_table])
    (edit_request, part) = each(
      ("SET knock 1000 200 300", "table knock"),
      ("TABLE boost rpm map 0", "table boost"),
      ("MOVE rpm 4000 5000", "axis rpm"),
    )
    send_all("ann", ["BEGIN", "MOVE rpm 2000 2500"])
    send_all("bo", ["BEGIN", edit_request])
    expect commit_at_once() == ["ERR conflict {part}", "OK 2"]
  })
}

test "an axis change doesn't conflict with edits to other tables" {
  with_server(() => {
    set_up([fuel_table])
    send_all("ann", ["BEGIN", "MOVE rpm 2000 2500"])
    send_all("bo", ["BEGIN", "SCALE fuel * * 2"])
    expect commit_in_either_order() == ["OK 2", "OK 3"]
    expect send("owner", "LOOKUP fuel 5000 600") == "OK 80"
    expect send("owner", "LOOKUP spark 2000 200") == "OK 183"
  })
}

test "moving a point there and back conflicts with a new table on its axis" {
  with_server(() => {
    set_up([fuel_table])
    send_all("ann", ["BEGIN", "TABLE boost rpm map 0"])
    send_all("bo", ["BEGIN", "MOVE rpm 2000 2500"])
    if each(true, false) { send_all("bo", ["COMMIT", "BEGIN"]) }
    send_all("bo", ["MOVE rpm 2500 2000", "COMMIT"])
    expect send("ann", "COMMIT") == "ERR conflict table boost"
  })
}

test "a reshape conflicts as a move does, even if the points end up as they were" {
  with_server(() => {
    set_up_and_begin([coarse_axis, spark_limit])
    send_all("ann", each("RESPACE rpm 1000 2000 4000", "INSERT rpm 9\nREMOVE rpm 9").lines())
    (request, part) = each(
      ("SET knock * * 330", "table knock"),
      ("TABLE boost rpm map 0", "table boost"),
      ("REMOVE rpm 2000", "axis rpm"),
    )
    send_all("bo", ["BEGIN", request])
    expect commit_in_either_order() == ["OK 2", "ERR conflict {part}"]
  })
}

// ## Regrids

test "a regrid conflicts with a change to its old or new axis, whichever is committed first" {
  with_server(() => {
    set_up_and_begin([coarse_axis, spark_limit])
    send_all("bo", ["BEGIN"])
    send_all("ann", ["REGRID spark coarse map"])
    (request, reply) = each(
      ("INSERT coarse 3000", "OK 0"),
      ("RESPACE coarse 1000 4000", "OK 0"),
      ("DROP AXIS coarse", "OK"),
      ("RESPACE rpm 1000 2000 4000", "OK 2"),
      ("REGRID spark rpm map", "OK"),
    )
    expect send("bo", request) == reply
    expect commit_in_either_order() == ["OK 2", "ERR conflict table spark"]
  })
}

test "two tables can be regridded onto one axis at once" {
  with_server(() => {
    set_up_and_begin([coarse_axis, spark_limit])
    send_all("ann", ["REGRID spark coarse map"])
    send_all("bo", ["BEGIN", "REGRID knock coarse map"])
    expect commit_at_once() == ["OK 2", "OK 3"]
  })
}

test "a regrid doesn't conflict over an axis that its table was on only partway through" {
  with_server(() => {
    set_up_and_begin([coarse_axis, spark_limit])
    send_all("ann", ["REGRID spark coarse map", "REGRID spark rpm map"])
    send_all("ann", ["TABLE boost coarse map 0", "REGRID boost rpm map"])
    send_all("bo", ["BEGIN", each("INSERT coarse 3000", "DROP AXIS coarse")])
    expect commit_in_either_order() == ["OK 2", "OK 3"]
  })
}

// Neither ann's draft nor the latest commit has the table on her axis.
test "a regrid conflicts with a change to an axis that its table has been on since BEGIN" {
  with_server(() => {
    set_up_and_begin([coarse_axis, spark_limit])
    change = each("INSERT coarse 3000", "DROP AXIS coarse")
    (arrival, name) =
      each(("REGRID spark coarse map", "spark"), ("TABLE boost coarse map 0", "boost"))
    send_all("ann", [change])
    send_all("bo", ["BEGIN", arrival, "COMMIT", "BEGIN", "REGRID {name} rpm map", "COMMIT"])
    if each(true, false) {
      send_all("bo", ["BEGIN", "AXIS fine speed 1 2", "REGRID {name} fine map", "COMMIT"])
    }

    expect send("ann", "COMMIT") == "ERR conflict table {name}"
    send_all("ann", ["ABORT", "BEGIN", change, "COMMIT"])
  })
}

test "a regrid doesn't conflict once its table has been dropped" {
  with_server(() => {
    set_up_and_begin([coarse_axis, spark_limit])
    send_all("ann", ["INSERT coarse 3000"])
    send_all("bo", ["BEGIN", "TABLE boost coarse map 0", "COMMIT"])
    send_all("bo", ["BEGIN", "REGRID boost rpm map", "COMMIT"])
    send_all("bo", ["BEGIN", "DROP TABLE boost", "TABLE boost rpm map 0", "COMMIT"])
    expect send("ann", "COMMIT") == "OK 5"
  })
}

// ## Reverts

fn conflict_and_revert() {
  set_up_and_begin([coarse_axis, spark_range, spark_limit])
  send_all("bo", ["BEGIN", "SET spark 1000 200 90"])
  expect send("bo", "COMMIT") == "OK 2"
  send_all("ann", ["SET spark 1000 200 110", "SET knock * * 330"])
  expect send("ann", "COMMIT") == "ERR conflict table spark"
  expect send("ann", "REVERT spark") == "OK"
}

test "a revert ends a conflict, and the other's version of the table stays" {
  with_server(() => {
    conflict_and_revert()
    expect send("ann", "LOOKUP spark 1000 200") == "OK 100"
    expect send("ann", "COMMIT") == "OK 3"
    expect send("ann", "LOOKUP spark 1000 200") == "OK 90"
    expect send("ann", "LOOKUP knock 1000 200") == "OK 330"
  })
}

test "an edit after a revert conflicts again, even if it changes no value" {
  with_server(() => {
    conflict_and_revert()
    send_all("ann", ["SET spark 1000 200 100"])
    expect send("ann", "COMMIT") == "ERR conflict table spark"
  })
}

test "a reverted table doesn't conflict with any change to it or its axes, in either order" {
  with_server(() => {
    set_up_and_begin([coarse_axis, spark_range, spark_limit])
    send_all("ann", ["REGRID spark coarse map", "REVERT spark", "AXIS air load 1 2"])
    send_all("bo", ["BEGIN"])
    send_all(
      "bo",
      each(
        "SET spark * * 5",
        "MOVE rpm 2000 2500",
        "DROP AXIS coarse",
        "DROP LIMIT spark knock\nDROP TABLE spark",
      ).lines(),
    )
    shown = send("bo", "SHOW spark")
    expect commit_at_once() == ["OK 2", "OK 3"]
    expect send("ann", "SHOW spark") == shown
  })
}

test "a revert doesn't hide an axis change from an edit to its table, whichever is committed first" {
  with_server(() => {
    set_up_and_begin([coarse_axis, spark_range, spark_limit])
    send_all("ann", round_trips[each(0..round_trips.size)].lines())
    send_all("ann", ["REVERT spark"])
    send_all("bo", ["BEGIN", each("SET spark * * 5", "REGRID spark coarse map")])
    expect commit_in_either_order() == ["OK 2", "ERR conflict table spark"]
  })
}

test "a revert keeps a change to an axis that its table was on only partway through" {
  with_server(() => {
    set_up_and_begin([coarse_axis, spark_range, spark_limit])
    send_all("ann", ["REGRID spark coarse map", "INSERT coarse 3000", "REVERT spark"])
    send_all("bo", ["BEGIN", "SET spark * * 5", "COMMIT"])
    expect send("ann", "COMMIT") == "OK 3"
    expect send("bo", "AXES").contains("coarse speed 1000 3000 4000")
  })
}
