// How lines are read, when replies are sent, and what closes a connection.
import server/scenarios { checkpoint, send_sigterm, set_disk_fault, write_bytes }
import ./helpers { send, send_all, set_up, set_up_and_begin, spark_limit, spark_range, with_server }

with scenarios

// Work takes no time in a scene, so the long request is a commit to a slow disk.
test "no reply waits for a long request that was sent after it" {
  with_server(() => {
    set_up([spark_range, spark_limit])
    send_all("ann", ["BEGIN", "SET spark 1000 200 90"])
    (requests, replies) = each(
      ("COMMIT\nBEGIN\nSET knock * * 330", "OK 2\nOK 2\nOK 6"),
      ("LOOKUP spark 1000 200", "OK 90"),
      ("CHECK", "LIST 0"),
      ("REPLAY", "ERR empty"),
      ("", "ERR unknown"),
    )
    set_disk_fault(:slow(2s))
    expect send("ann", "{requests}\nCOMMIT") == replies
    expect write_bytes("ann", "", 10s).bytes()
      == if requests.starts_with("COMMIT") { "OK 3\n" } else { "OK 2\n" }
  })
}

test "a line that isn't a command closes the connection, and the lines after it aren't run" {
  with_server(() => {
    // A web page can make a browser send HTTP, TLS or STUN, with lines of its choice after that.
    opening = each(
      "HELLO",
      "GET / HTTP/1.1",
      "POST / HTTP/1.1\r\nHost: localhost\r\n\r",
      "\u{16}\u{3}\u{1}\u{2}\u{0}\u{1}\u{0}",
      "\u{0}\u{3}\u{0}",
    )
    reply = write_bytes("stranger", "{opening}\nBEGIN\nAXIS rpm speed 1 2\nCOMMIT\n", 1s)
    expect reply.bytes() == "ERR unknown\n"
    expect reply.is_closed()
    expect send("ann", "AXES") == "LIST 0"
  })
}

test "a line with no words is refused, and keeps the connection and its points" {
  with_server(() => {
    set_up([spark_range, spark_limit])
    send_all("ann", ["POINTS 2000 200"])
    for line in ["", "   ", "\r", "\t \r\u{c}"] { expect send("ann", line) == "ERR unknown" }
    expect send("ann", "BEGIN") == "OK 1"
    expect send("ann", "") == "ERR unknown"
    expect send("ann", "REPLAY") == "OK 0 0"
  })
}

test "outside a session, just a line whose first word isn't a command closes the connection" (
  spaces: List<u8>,
) {
  with_server(() => {
    blank = spaces.map(n => " \t\r\u{c}"[n % 4])
    for i, word in ["", "AXES", "SET", "POINTS", "REPLAY", "DRIFT", "HELLO"] {
      reply = write_bytes("client{i}", concat([blank, word, blank, "\nTABLES\n"]), 1s)
      expect reply.is_closed() == (word == "HELLO")
      expect reply.bytes().starts_with("ERR unknown\n") == (word is "" | "HELLO")
      expect reply.bytes().ends_with("\nLIST 0\n") == (word != "HELLO")
    }
  })
}

test "a wrong argument count never closes a connection" {
  with_server(() => {
    set_up([spark_range, spark_limit])
    for command in ["AXES", "TABLES", "BEGIN", "CHECK", "COMMIT", "ABORT", "CLEAR", "POINTS"] {
      expect send("ann", "{command} 1") == "ERR args"
    }

    need_arguments = [
      "SHOW", "RULES", "LOOKUP", "AXIS", "TABLE", "SET", "SCALE", "SMOOTH", "MOVE", "INSERT",
      "REMOVE", "RESPACE", "REGRID", "RANGE", "SLOPE", "LIMIT", "DROP", "REVERT", "PAGE",
    ]
    for command in need_arguments { expect send("ann", command) == "ERR args" }
    expect send("ann", "BEGIN") == "OK 1"
  })
}

test "white space doesn't matter" {
  with_server(() => {
    set_up([spark_range, spark_limit])
    requests = " BEGIN\r\nSET\tspark  1000 200 90\r\n\tCOMMIT \r\nLOOKUP spark 1000 200\r\n"
    expect write_bytes("ann", requests, 10s).bytes() == "OK 1\nOK 1\nOK 2\nOK 90\n"
  })
}

test "an unfinished line isn't run, and closes its connection after 30 seconds" {
  with_server(() => {
    set_up_and_begin([spark_range, spark_limit])
    send_all("ann", ["SET spark 1000 200 90"])
    expect write_bytes("ann", "COMMIT", 29s).bytes() == ""
    reply = write_bytes("ann", "", 2s)
    expect reply.bytes() == "BYE idle\n"
    expect reply.is_closed()
    expect send("bo", "LOOKUP spark 1000 200") == "OK 100"
  })
}

test "a shutdown doesn't wait for an idle client" {
  with_server(() => {
    expect send("ann", "AXES") == "LIST 0"
    since = checkpoint()
    send_sigterm()
    expect since.exit_codes() == [0]
    expect checkpoint().at - since.at < 1000
  })
}
