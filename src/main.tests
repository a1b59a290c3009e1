// These tests run the real main on a simulated network, disk and clock.
import server/scenarios {
  checkpoint, close, power_loss, send_sigterm, set_disk_fault, start, wait, write_bytes,
}
import ./scenes/helpers {
  fuel_table, send, send_all, set_up, spark_limit, spark_range, view, with_server,
}

with scenarios

test "a commit survives a power failure, and an open session doesn't" {
  with_server(() => {
    set_up([fuel_table])
    send_all("ann", ["BEGIN", "TABLE boost rpm map 0"])

    power_loss()
    start([])
    expect send("bo", "AXES")
      == "LIST 3\ncoarse speed 1000 5000\nmap load 200 600\nrpm speed 1000 2000 4000"
    expect send("bo", "TABLES") == "LIST 3\nfuel coarse map\nknock rpm map\nspark rpm map"
    expect send("bo", "SHOW spark")
      == "LIST 3\nspeeds 1000 2000 4000\nload 200 100 200 300\nload 600 50 120 260"
    expect send("bo", "LOOKUP spark 3000 200") == "OK 250"
  })
}

test "a session sees the version that it began from and its own edits, and others see neither" {
  with_server(() => {
    set_up([fuel_table])
    expect send("ann", "BEGIN") == "OK 1"
    send_all("ann", ["TABLE boost rpm map 7"])
    expect send("bo", "LOOKUP boost 0 0") == "ERR missing table boost"
    send_all("bo", ["BEGIN", "TABLE idle rpm map 8", "COMMIT"])
    expect send("ann", "LOOKUP boost 0 0") == "OK 7"
    expect send("ann", "LOOKUP idle 0 0") == "ERR missing table idle"

    expect send("ann", "COMMIT") == "OK 3"
    expect send("ann", "LOOKUP idle 0 0") == "OK 8"
    expect send("bo", "LOOKUP boost 0 0") == "OK 7"
  })
}

test "edits need a session, which a typo doesn't end, but an abort or a hang-up does" {
  with_server(() => {
    expect send("ann", each("AXIS rpm speed 1 2", "CHECK", "PAGE 0 1", "COMMIT", "ABORT"))
      == "ERR no_session"
    send_all("ann", ["BEGIN", "AXIS rpm speed 1 2"])
    expect send("ann", "BEGIN") == "ERR in_session"
    expect send("ann", "COMIT") == "ERR unknown"
    send_all("ann", ["ABORT", "BEGIN", "AXIS rpm speed 1 2"])
    close("ann")
    expect send("ann", "BEGIN") == "OK 0"
    expect send("ann", "COMMIT") == "OK 0"
    expect send("ann", "AXES") == "LIST 0"
  })
}

test "a session lasts through a long pause, but not through an hour's" {
  with_server(() => {
    send_all("ann", ["BEGIN"])
    wait(55m)
    send_all("ann", ["AXIS rpm speed 1 2"])
    wait(65m)
    expect write_bytes("ann", "", 1s).bytes() == "BYE idle\n"
  })
}

// This runs many times, each with a different fault: a crash, a power loss, a full disk or a failed
// sync, at each write and sync in turn.
test "whatever fails, an axis and its tables are saved together, and a confirmed commit is kept" {
  with_server(() => {
    set_up([fuel_table])
    before = view("owner")
    send_all("ann", ["BEGIN", "MOVE rpm 2000 2500"])
    after = view("ann")
    received = simulate(() => send("ann", "COMMIT"))

    // One of the faults is a shutdown, whose notice comes after the reply or in its place.
    reply = received.trim_suffix("BYE shutdown").trim_end()

    // A commit whose connection was reset may still be on its way to the disk, so the reader needs
    // a session to see just one version.
    send_all("reader", ["BEGIN"])
    found = view("reader")
    if reply == "OK 2" {
      expect found == after
    } else if reply == "ERR unsaved" {
      expect found == before
    } else {
      expect reply is "" | "ERR uncertain"
      expect found == before or found == after
    }
  })
}

test "a commit that can't be saved isn't seen, and can be tried again" {
  with_server(() => {
    send_all("ann", ["BEGIN", "AXIS rpm speed 1 2"])
    set_disk_fault(:full)
    expect send("ann", "COMMIT") == "ERR unsaved"
    expect send("bo", "AXES") == "LIST 0"

    set_disk_fault(:ok)
    expect send("ann", "COMMIT") == "OK 1"
  })
}

// Work takes no time in a scene, so the long request is a commit to a slow disk.
test "no reply waits for a long request that was sent after it" {
  with_server(() => {
    set_up([spark_range, spark_limit])
    send_all("ann", ["BEGIN", "SET spark 1000 200 90"])
    (requests, replies) = each(
      ("COMMIT\nBEGIN\nSET knock * * 330", "OK 2\nOK 2\nOK 6"),
      ("LOOKUP spark 1000 200", "OK 90"),
      ("CHECK", "LIST 0"),
      ("REPLAY", "ERR empty"),
      ("", "ERR unknown"),
    )
    set_disk_fault(:slow(2s))
    expect send("ann", "{requests}\nCOMMIT") == replies
    expect write_bytes("ann", "", 10s).bytes()
      == if requests.starts_with("COMMIT") { "OK 3\n" } else { "OK 2\n" }
  })
}

test "a line that isn't a command closes the connection, and the lines after it aren't run" {
  with_server(() => {
    // A web page can make a browser send HTTP, TLS or STUN, with lines of its choice after that.
    opening = each(
      "HELLO",
      "GET / HTTP/1.1",
      "POST / HTTP/1.1\r\nHost: localhost\r\n\r",
      "\u{16}\u{3}\u{1}\u{2}\u{0}\u{1}\u{0}",
      "\u{0}\u{3}\u{0}",
    )
    reply = write_bytes("stranger", "{opening}\nBEGIN\nAXIS rpm speed 1 2\nCOMMIT\n", 1s)
    expect reply.bytes() == "ERR unknown\n"
    expect reply.is_closed()
    expect send("ann", "AXES") == "LIST 0"
  })
}

test "a line with no words is refused, and keeps the connection and its points" {
  with_server(() => {
    set_up([spark_range, spark_limit])
    send_all("ann", ["POINTS 2000 200"])
    for line in ["", "   ", "\r", "\t \r\u{c}"] { expect send("ann", line) == "ERR unknown" }
    expect send("ann", "BEGIN") == "OK 1"
    expect send("ann", "") == "ERR unknown"
    expect send("ann", "REPLAY") == "OK 0 0"
  })
}

test "outside a session, just a line whose first word isn't a command closes the connection" (
  spaces: List<u8>,
) {
  with_server(() => {
    blank = spaces.map(n => " \t\r\u{c}"[n % 4])
    for i, word in ["", "AXES", "SET", "POINTS", "REPLAY", "DRIFT", "HELLO"] {
      reply = write_bytes("client{i}", concat([blank, word, blank, "\nTABLES\n"]), 1s)
      expect reply.is_closed() == (word == "HELLO")
      expect reply.bytes().starts_with("ERR unknown\n") == (word is "" | "HELLO")
      expect reply.bytes().ends_with("\nLIST 0\n") == (word != "HELLO")
    }
  })
}

test "a shutdown doesn't wait for an idle client" {
  with_server(() => {
    expect send("ann", "AXES") == "LIST 0"
    since = checkpoint()
    send_sigterm()
    expect since.exit_codes() == [0]
    expect checkpoint().at - since.at < 1000
  })
}
