// What a session sees, and what begins and ends one.
import server/scenarios { checkpoint, close, send_sigterm, start, wait, write_bytes }
import ./helpers {
  fuel_table, send, send_all, set_up, set_up_and_begin, spark_limit, spark_range, with_server,
}

with scenarios

test "a session sees the version that it began from and its own edits, and others see neither" {
  with_server(() => {
    set_up([fuel_table])
    expect send("ann", "BEGIN") == "OK 1"
    send_all("ann", ["TABLE boost rpm map 7"])
    expect send("bo", "LOOKUP boost 0 0") == "ERR missing table boost"
    send_all("bo", ["BEGIN", "TABLE idle rpm map 8", "COMMIT"])
    expect send("ann", "LOOKUP boost 0 0") == "OK 7"
    expect send("ann", "LOOKUP idle 0 0") == "ERR missing table idle"

    expect send("ann", "COMMIT") == "OK 3"
    expect send("ann", "LOOKUP idle 0 0") == "OK 8"
    expect send("bo", "LOOKUP boost 0 0") == "OK 7"
  })
}

test "edits need a session, which a typo doesn't end, but an abort or a hang-up does" {
  with_server(() => {
    expect send("ann", each("AXIS rpm speed 1 2", "CHECK", "PAGE 0 1", "COMMIT", "ABORT"))
      == "ERR no_session"
    send_all("ann", ["BEGIN", "AXIS rpm speed 1 2"])
    expect send("ann", "BEGIN") == "ERR in_session"
    expect send("ann", "COMIT") == "ERR unknown"
    send_all("ann", ["ABORT", "BEGIN", "AXIS rpm speed 1 2"])
    close("ann")
    expect send("ann", "BEGIN") == "OK 0"
    expect send("ann", "COMMIT") == "OK 0"
    expect send("ann", "AXES") == "LIST 0"
  })
}

test "a session lasts through a long pause, but not through an hour's" {
  with_server(() => {
    send_all("ann", ["BEGIN"])
    wait(55m)
    send_all("ann", ["AXIS rpm speed 1 2"])
    wait(65m)
    expect write_bytes("ann", "", 1s).bytes() == "BYE idle\n"
  })
}

test "a shutdown ends an open session, and saves none of it" {
  with_server(() => {
    set_up_and_begin([spark_range, spark_limit])
    send_all("ann", ["SET spark 1000 200 90"])
    since = checkpoint()
    send_sigterm()
    expect write_bytes("ann", "", 1s).bytes() == "BYE shutdown\n"
    expect since.exit_codes() == [0]

    start([])
    expect send("bo", "LOOKUP spark 1000 200") == "OK 100"
    expect send("bo", "BEGIN") == "OK 1"
  })
}
