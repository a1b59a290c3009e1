// What REVERT puts back, and when it's refused. conflicts.tests has its effect on conflicts.
import server/scenarios { power_loss, start }
import ./helpers {
  coarse_axis, round_trips, send, send_all, set_up, set_up_and_begin, spark_limit, spark_range,
  view, with_server,
}

with scenarios

const original_spark = "LIST 3\nspeeds 1000 2000 4000\nload 200 100 200 300\nload 600 50 120 260"

test "a revert restores a table's cells, range and slopes, and keeps the work on others" {
  with_server(() => {
    set_up_and_begin([coarse_axis, spark_range, spark_limit])
    send_all("ann", [
      "SMOOTH spark * *",
      "RANGE spark 0 500",
      "SLOPE spark speed 1 1",
      "SET knock * * 330",
    ])
    expect send("ann", "REVERT spark") == "OK"
    expect send("ann", "SHOW spark") == original_spark
    expect send("ann", "RULES spark") == "LIST 2\nrange 0 400\nlimit spark knock 10"
    expect send("ann", "DRIFT") == "LIST 1\nknock 1000 200 10"
    expect send("ann", "COMMIT") == "OK 2"
  })
}

test "a revert takes back a regrid, drops a replay's pages and leaves nothing to commit" {
  with_server(() => {
    set_up_and_begin([coarse_axis, spark_range, spark_limit])
    send_all("ann", ["REGRID spark coarse map", "POINTS 2000 200"])
    expect send("ann", "REPLAY") == "OK 1 1"
    expect send("ann", "REVERT spark") == "OK"
    expect send("ann", "PAGE 0 1") == "ERR no_replay"
    expect send("ann", "TABLES") == "LIST 2\nknock rpm map\nspark rpm map"
    expect send("ann", "LOOKUP spark 2000 200") == "OK 200"
    expect send("ann", "COMMIT") == "OK 1"
  })
}

test "a dropped table can be reverted once it's made again, and its limit stays dropped" {
  with_server(() => {
    set_up_and_begin([coarse_axis, spark_range, spark_limit])
    send_all("ann", ["DROP LIMIT spark knock", "DROP TABLE spark"])
    expect send("ann", "REVERT spark") == "ERR missing table spark"
    send_all("ann", ["TABLE spark coarse map 7"])
    expect send("ann", "REVERT spark") == "OK"
    expect send("ann", "LOOKUP spark 2000 200") == "OK 200"
    expect send("ann", "RULES spark") == "LIST 1\nrange 0 400"
  })
}

test "a revert isn't an edit, and needs a session and one table that it began with" {
  with_server(() => {
    set_up_and_begin([coarse_axis, spark_range, spark_limit])
    expect send("ann", "REVERT knock") == "OK"
    expect send("ann", "COMMIT") == "OK 1"
    expect send("ann", "REVERT knock") == "ERR no_session"
    send_all("ann", ["BEGIN", "TABLE fuel rpm map 0"])
    expect send("ann", "REVERT fuel") == "ERR missing table fuel"
    expect send("ann", each("REVERT", "REVERT spark knock")) == "ERR args"
  })
}

test "a revert is refused, and changes nothing, if one of the table's old axes is gone or differs" {
  with_server(() => {
    set_up_and_begin([coarse_axis, spark_range, spark_limit])
    drop_rpm = "REGRID spark coarse map\nREGRID knock coarse map\nDROP AXIS rpm"
    (requests, reason) = each(
      ("MOVE rpm 2000 2500", "changed axis rpm"),
      ("INSERT map 400", "changed axis map"),
      ("REGRID spark coarse map\nREMOVE rpm 2000", "changed axis rpm"),
      (drop_rpm, "missing axis rpm"),
      ("{drop_rpm}\nAXIS rpm speed 1000 3000 4000", "changed axis rpm"),
      ("{drop_rpm}\nAXIS rpm load 1000 2000 4000", "changed axis rpm"),
    )
    send_all("ann", requests.lines())
    send_all("ann", ["SET spark * * 7", "POINTS 1000 200", "REPLAY"])
    before = view("ann")
    expect send("ann", "REVERT spark") == "ERR {reason}"
    expect view("ann") == before
    expect send("ann", "PAGE 0 1") == "LIST 1\nspark 1000 200 100 7 -93"
  })
}

test "once an axis has its old points again, a revert restores what resampling lost" {
  with_server(() => {
    set_up_and_begin([coarse_axis, spark_range, spark_limit])
    send_all("ann", round_trips[each(0..round_trips.size)].lines())
    send_all("ann", ["RANGE spark 0 500"])
    expect send("ann", "SHOW spark") != original_spark
    expect send("ann", "REVERT spark") == "OK"
    expect send("ann", "DRIFT") == "LIST 0"
    expect send("ann", "COMMIT") == "OK 2"

    power_loss()
    start([])
    expect send("bo", "SHOW spark") == original_spark
    expect send("bo", "RULES spark") == "LIST 2\nrange 0 400\nlimit spark knock 10"
  })
}

// These are the steps that README.md gives.
test "a spare axis keeps one table's work while another is reverted after a reshape" {
  with_server(() => {
    set_up([spark_range, spark_limit])
    send_all("ann", ["BEGIN", "INSERT rpm 3000", "SET knock 3000 * 390", "SMOOTH spark * *"])
    expect send("ann", "REVERT spark") == "ERR changed axis rpm"
    knock = send("ann", "SHOW knock")
    send_all("ann", [
      "AXIS spare speed 1000 2000 3000 4000",
      "REGRID knock spare map",
      "RESPACE rpm 1000 2000 4000",
      "REVERT spark",
      "INSERT rpm 3000",
      "REGRID knock rpm map",
      "DROP AXIS spare",
    ])
    expect send("ann", "SHOW knock") == knock
    expect send("ann", "LOOKUP knock 3000 200") == "OK 390"
    expect send("ann", "DRIFT") == "LIST 1\nknock 3000 200 70"
    expect send("ann", "COMMIT") == "OK 2"
  })
}
