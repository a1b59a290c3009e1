// REPLAY and DRIFT, which compare a draft with the version that it began from.
import server/scenarios
import ./helpers {
  coarse_axis, fuel_table, send, send_all, set_up, set_up_and_begin, spark_limit, spark_range,
  with_server,
}

with scenarios

test "a replay compares a draft with the version that it began from, until either input changes" {
  with_server(() => {
    set_up([fuel_table])
    expect send("ann", "POINTS 2000 200 3000 200 2000 600 2000 200") == "OK 3"
    expect send("ann", "REPLAY") == "ERR no_session"
    send_all("ann", ["BEGIN", "MOVE rpm 2000 2500"])
    send_all("bo", ["BEGIN", "SCALE fuel * * 9", "COMMIT"])
    expect send("ann", "PAGE 0 9") == "ERR no_replay"
    expect send("ann", "REPLAY") == "OK 1 1"
    expect send("ann", "PAGE 0 9") == "LIST 1\nspark 2000 200 200 183 -17"
    expect send("ann", "PAGE 1 9") == "LIST 0"

    send_all("ann", [each("SET knock * * 0", "POINTS 1 1", "CLEAR")])
    expect send("ann", "PAGE 0 9") == "ERR no_replay"
  })
}

test "a replay with no points is refused, and makes no pages" {
  with_server(() => {
    set_up([spark_range, spark_limit])
    send_all("ann", ["BEGIN", "SCALE spark * * 0.5"])
    expect send("ann", "REPLAY") == "ERR empty"
    expect send("ann", "REPLAY spark") == "ERR empty"
    expect send("ann", "REPLAY nope") == "ERR missing table nope"
    expect send("ann", "PAGE 0 1") == "ERR no_replay"

    send_all("ann", ["POINTS 2000 200"])
    expect send("ann", "REPLAY") == "OK 1 1"
    expect send("ann", "PAGE 0 1") == "LIST 1\nspark 2000 200 200 100 -100"

    send_all("ann", ["CLEAR"])
    expect send("ann", "REPLAY") == "ERR empty"
    send_all("ann", ["ABORT"])
    expect send("ann", "REPLAY") == "ERR no_session"
  })
}

test "points belong to a connection, and outlast a commit" {
  with_server(() => {
    set_up([spark_range, spark_limit])
    send_all("ann", ["POINTS 2000 600", "BEGIN"])
    expect send("bo", "POINTS") == "OK 0"
    send_all("bo", ["BEGIN", "SET knock * * 330"])
    expect send("bo", "COMMIT") == "OK 2"
    expect send("ann", "COMMIT") == "OK 2"

    expect send("ann", "POINTS") == "OK 1"
    expect send("ann", "BEGIN") == "OK 2"
    expect send("ann", "MOVE map 600 400") == "OK 2"
    expect send("ann", "REPLAY") == "OK 1 1"
    expect send("ann", "PAGE 0 0") == "LIST 0"
    expect send("ann", "PAGE 0 1") == "LIST 1\nspark 2000 600 120 160 40"
    expect send("ann", "DRIFT") == "LIST 1\nspark 2000 600 40"
  })
}

test "drift shows what a removal or any other edit cost, and keeps a replay's pages" {
  with_server(() => {
    set_up_and_begin([coarse_axis, spark_limit])
    expect send("ann", "REMOVE rpm 2000") == "OK 2"
    send_all("ann", ["POINTS 2000 200"])
    expect send("ann", "REPLAY") == "OK 1 1"
    expect send("ann", "DRIFT") == "LIST 1\nspark 2000 200 -34"
    expect send("ann", "PAGE 0 1") == "LIST 1\nspark 2000 200 200 167 -33"
    send_all("ann", ["SET knock * * 330"])
    expect send("ann", each("DRIFT", "DRIFT spark knock spark"))
      == "LIST 2\nknock 1000 200 10\nspark 2000 200 -34"
    expect send("ann", "DRIFT spark") == "LIST 1\nspark 2000 200 -34"
  })
}

test "drift leaves out new tables, dropped ones and others' commits" {
  with_server(() => {
    set_up([fuel_table])
    send_all("ann", ["BEGIN", "TABLE boost rpm map 7", "DROP TABLE fuel"])
    send_all("bo", ["BEGIN", "SET knock * * 0", "COMMIT"])
    expect send("ann", "DRIFT") == "LIST 0"
    name = each("boost", "fuel")
    expect send("ann", "DRIFT spark {name}") == "ERR missing table {name}"
  })
}
