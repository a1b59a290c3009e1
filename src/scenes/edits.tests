// Editing cells, dropping parts, reshaping axes and regridding tables.
import server/scenarios { power_loss, start }
import ./helpers {
  coarse_axis, fuel_table, send, send_all, set_up, set_up_and_begin, spark_limit, spark_range,
  with_server,
}

with scenarios

// ## Cells and parts

test "a session sets, scales and smooths regions" {
  with_server(() => {
    set_up([fuel_table])
    send_all("ann", ["BEGIN"])
    expect send("ann", "SET spark 2000 * 400 300") == "OK 2"
    expect send("ann", "SCALE spark 1500..4000 600 1.1") == "OK 2"
    expect send("ann", "SCALE spark * * 6000000") == "ERR overflow"
    expect send("ann", "SMOOTH spark * 200") == "OK 3"
    expect send("ann", "COMMIT") == "OK 2"
    expect send("bo", "SHOW spark")
      == "LIST 3\nspeeds 1000 2000 4000\nload 200 100 283 300\nload 600 50 330 286"
  })
}

test "a part can be dropped once nothing needs it, and stays dropped" {
  with_server(() => {
    set_up([fuel_table])
    send_all("ann", ["BEGIN", "LIMIT fuel knock 0", "COMMIT", "BEGIN"])
    expect send("ann", "DROP AXIS coarse") == "ERR in_use table fuel"
    expect send("ann", "DROP TABLE fuel") == "ERR in_use limit fuel knock"
    drops = ["DROP LIMIT fuel knock", "DROP TABLE fuel", "DROP AXIS coarse"]
    send_all("ann", drops)
    expect drops.map(request => send("ann", request))
      == ["ERR missing limit fuel knock", "ERR missing table fuel", "ERR missing axis coarse"]
    expect send("ann", "COMMIT") == "OK 3"

    power_loss()
    start([])
    expect send("bo", "AXES") == "LIST 2\nmap load 200 600\nrpm speed 1000 2000 4000"
    expect send("bo", "TABLES") == "LIST 2\nknock rpm map\nspark rpm map"
  })
}

test "a table that's made and dropped in one session leaves nothing to commit" {
  with_server(() => {
    set_up([fuel_table])
    send_all("ann", ["BEGIN", "TABLE boost rpm map 0", "DROP TABLE boost"])
    expect send("ann", "COMMIT") == "OK 1"
  })
}

test "a table that's made again has no range" {
  with_server(() => {
    set_up_and_begin([spark_range, spark_limit])
    send_all("ann", ["DROP LIMIT spark knock", "DROP TABLE spark", "TABLE spark rpm map 500"])
    expect send("ann", "RULES spark") == "LIST 1\nrange -2147483648 2147483647"
    expect send("ann", "DRIFT") == "LIST 1\nspark 1000 600 450"
    expect send("ann", "COMMIT") == "OK 2"
  })
}

test "a refused edit says why, and leaves nothing to commit" {
  with_server(() => {
    set_up([fuel_table])
    (request, reason) = each(
      ("AXIS rpm speed 1 2", "exists axis rpm"),
      ("TABLE boost map rpm 0", "quantity"),
      ("SMOOTH spark 1001..1999 *", "empty"),
      ("SCALE spark * * 10000000", "overflow"),
      ("MOVE rpm 1500 1600", "no_point"),
      ("MOVE rpm 4000 65536", "overflow"),
    )
    send_all("ann", ["BEGIN"])
    expect send("ann", request) == "ERR {reason}"
    expect send("ann", "COMMIT") == "OK 1"
  })
}

// ## Reshapes and regrids

test "moving a point resamples every table on that axis, and no other" {
  with_server(() => {
    set_up([fuel_table])
    send_all("ann", ["BEGIN"])
    expect send("ann", "MOVE rpm 2000 4000") == "ERR order"
    expect send("ann", "MOVE rpm 2000 2500") == "OK 2"
    expect send("ann", "COMMIT") == "OK 2"
    expect send("bo", "SHOW spark")
      == "LIST 3\nspeeds 1000 2500 4000\nload 200 100 225 300\nload 600 50 155 260"
    expect send("bo", "SHOW knock")
      == "LIST 3\nspeeds 1000 2500 4000\nload 200 320 320 320\nload 600 320 320 320"
    expect send("bo", "SHOW fuel") == "LIST 3\nspeeds 1000 5000\nload 200 10 20\nload 600 30 40"
  })
}

test "inserted points are interpolated or hold the edge, and are saved" {
  with_server(() => {
    set_up_and_begin([coarse_axis, spark_limit])
    shown = "LIST 3\nspeeds 1000 2000 3000 4000 5000\nload 200 100 200 250 300 300\nload 600 50 120 190 260 260"
    expect send("ann", "INSERT rpm 5000 3000") == "OK 2"
    expect send("ann", "SHOW spark") == shown
    expect send("ann", "DRIFT") == "LIST 0"
    expect send("ann", "COMMIT") == "OK 2"

    power_loss()
    start([])
    expect send("bo", "SHOW spark") == shown
  })
}

test "respacing an axis resamples its tables once" {
  with_server(() => {
    set_up_and_begin([coarse_axis, spark_limit])
    expect send("ann", "RESPACE rpm 500 2500 3000 3500") == "OK 2"
    expect send("ann", "SHOW spark")
      == "LIST 3\nspeeds 500 2500 3000 3500\nload 200 100 225 250 275\nload 600 50 155 190 225"
    expect send("ann", "DRIFT") == "LIST 1\nspark 4000 600 -35"
  })
}

test "a regridded table keeps its rules, and follows only its new axes" {
  with_server(() => {
    set_up_and_begin([coarse_axis, spark_limit])
    shown = "LIST 4\nspeeds 1000 4000\nload 200 100 300\nload 300 88 290\nload 600 50 260"
    send_all("ann", ["RANGE spark 0 400", "AXIS air load 200 300 600"])
    expect send("ann", "REGRID spark coarse air") == "OK"
    expect send("ann", "SHOW spark") == shown
    expect send("ann", "TABLES") == "LIST 2\nknock rpm map\nspark coarse air"
    expect send("ann", "RULES spark") == "LIST 2\nrange 0 400\nlimit spark knock 10"
    expect send("ann", "INSERT rpm 3000") == "OK 1"
    expect send("ann", "COMMIT") == "OK 2"

    power_loss()
    start([])
    expect send("bo", "SHOW spark") == shown
  })
}

test "a refused reshape or regrid says why, and leaves nothing to commit" {
  with_server(() => {
    set_up_and_begin([coarse_axis, spark_limit])
    expect send("ann", "INSERT rpm 3000 2000") == "ERR order"
    expect send("ann", "RESPACE rpm 2000 1000") == "ERR order"
    expect send("ann", "REMOVE rpm 2500") == "ERR no_point"
    expect send("ann", "REMOVE map 200") == "ERR size"
    expect send("ann", "INSERT rpm {List.filled_by(62, i => "{i + 1}").join(" ")}") == "ERR size"
    expect send("ann", "INSERT rpm") == "ERR args"
    expect send("ann", "INSERT air 1") == "ERR missing axis air"
    expect send("ann", "REGRID spark map rpm") == "ERR quantity"
    expect send("ann", "REGRID spark rpm air") == "ERR missing axis air"
    expect send("ann", "REGRID fuel rpm map") == "ERR missing table fuel"
    expect send("ann", "DRIFT fuel") == "ERR missing table fuel"
    expect send("ann", "COMMIT") == "OK 1"
    expect send("ann", each("INSERT rpm 1", "REGRID spark rpm map", "DRIFT")) == "ERR no_session"
  })
}
