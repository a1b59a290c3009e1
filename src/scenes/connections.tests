// How lines are read, when replies are sent, and what closes a connection.
import server/scenarios { checkpoint, send_sigterm, set_disk_fault, write_bytes }
import ./helpers { send, send_all, set_up, spark_limit, spark_range, with_server }

with scenarios

// Work takes no time in a scene, so the long request is a commit to a slow disk.
test "no reply waits for a long request that was sent after it" {
  with_server(() => {
    set_up([spark_range, spark_limit])
    send_all("ann", ["BEGIN", "SET spark 1000 200 90"])
    (requests, replies) = each(
      ("COMMIT\nBEGIN\nSET knock * * 330", "OK 2\nOK 2\nOK 6"),
      ("LOOKUP spark 1000 200", "OK 90"),
      ("CHECK", "LIST 0"),
      ("REPLAY", "ERR empty"),
      ("", "ERR unknown"),
    )
    set_disk_fault(:slow(2s))
    expect send("ann", "{requests}\nCOMMIT") == replies
    expect write_bytes("ann", "", 10s).bytes()
      == if requests.starts_with("COMMIT") { "OK 3\n" } else { "OK 2\n" }
  })
}

test "a line that isn't a command closes the connection, and the lines after it aren't run" {
  with_server(() => {
    // A web page can make a browser send HTTP, TLS or STUN, with lines of its choice after that.
    opening = each(
      "HELLO",
      "GET / HTTP/1.1",
      "POST / HTTP/1.1\r\nHost: localhost\r\n\r",
      "\u{16}\u{3}\u{1}\u{2}\u{0}\u{1}\u{0}",
      "\u{0}\u{3}\u{0}",
    )
    reply = write_bytes("stranger", "{opening}\nBEGIN\nAXIS rpm speed 1 2\nCOMMIT\n", 1s)
    expect reply.bytes() == "ERR unknown\n"
    expect reply.is_closed()
    expect send("ann", "AXES") == "LIST 0"
  })
}

test "a line with no words is refused, and keeps the connection and its points" {
  with_server(() => {
    set_up([spark_range, spark_limit])
    send_all("ann", ["POINTS 2000 200"])
    for line in ["", "   ", "\r", "\t \r\u{c}"] { expect send("ann", line) == "ERR unknown" }
    expect send("ann", "BEGIN") == "OK 1"
    expect send("ann", "") == "ERR unknown"
    expect send("ann", "REPLAY") == "OK 0 0"
  })
}

test "outside a session, just a line whose first word isn't a command closes the connection" (
  spaces: List<u8>,
) {
  with_server(() => {
    blank = spaces.map(n => " \t\r\u{c}"[n % 4])
    for i, word in ["", "AXES", "SET", "POINTS", "REPLAY", "DRIFT", "HELLO"] {
      reply = write_bytes("client{i}", concat([blank, word, blank, "\nTABLES\n"]), 1s)
      expect reply.is_closed() == (word == "HELLO")
      expect reply.bytes().starts_with("ERR unknown\n") == (word is "" | "HELLO")
      expect reply.bytes().ends_with("\nLIST 0\n") == (word != "HELLO")
    }
  })
}

test "a shutdown doesn't wait for an idle client" {
  with_server(() => {
    expect send("ann", "AXES") == "LIST 0"
    since = checkpoint()
    send_sigterm()
    expect since.exit_codes() == [0]
    expect checkpoint().at - since.at < 1000
  })
}
