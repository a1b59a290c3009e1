// These tests run the real main on a simulated network, disk and clock.
import server/scenarios { checkpoint, power_loss, send_sigterm, start, write_bytes }

with scenarios

fn with_server(scenario: fn()) { scenarios.run(main, settings: ["--port", "8090"], scenario) }

// Sends a request on the named connection, which stays open. Returns the reply, which is empty if
// there wasn't one.
fn send(connection: Str, request: Str) -> Text {
  write_bytes(connection, "{request}\n", 10s).bytes().utf8_lossy().trim_end()
}

test "axes and tables survive a power failure" {
  with_server(() => {
    expect send("ann", "AXIS rpm speed 1000 2000 4000") == "OK"
    expect send("ann", "AXIS map load 200 600") == "OK"
    expect send("ann", "TABLE spark rpm map 100 200 300 50 120 260") == "OK"

    power_loss()
    start([])
    expect send("bo", "AXES") == "LIST 2\nmap load 200 600\nrpm speed 1000 2000 4000"
    expect send("bo", "TABLES") == "LIST 1\nspark rpm map"
    expect send("bo", "SHOW spark")
      == "LIST 3\nspeeds 1000 2000 4000\nload 200 100 200 300\nload 600 50 120 260"
    expect send("bo", "LOOKUP spark 3000 200") == "OK 250"
  })
}

test "a line that isn't a command closes the connection, and the lines after it aren't run" {
  with_server(() => {
    reply = write_bytes("stranger", "HELLO\nAXIS rpm speed 1 2\n", 1s)
    expect reply.bytes() == "ERR unknown\n"
    expect reply.is_closed()
    expect send("ann", "AXES") == "LIST 0"
  })
}

test "a shutdown doesn't wait for an idle client" {
  with_server(() => {
    expect send("ann", "AXES") == "LIST 0"
    since = checkpoint()
    send_sigterm()
    expect since.exit_codes() == [0]
    expect checkpoint().at - since.at < 1000
  })
}
