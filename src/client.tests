import semaphore
import sim
import ./axis { Axis }
import ./calibration { Calibration }
import ./long_work

with long_work.ResampleTurns = semaphore.Semaphore.new(1)

fn client_with_an_edit() -> Client {
  var base = Calibration.empty()
  base.add_axis("rpm", Axis(:speed, [1000, 2000]))
  base.add_axis("map", Axis(:load, [200, 600]))
  base.add_table("spark", "rpm", "map", [0])

  var client = Client { session: Session(base) }
  expect client.ask("SET spark * * 7") == "OK 4"
  expect client.ask("POINTS 1000 200") == "OK 1"
  client
}

// Returns the reply without its newline.
fn Client.ask(edit self, line: Str) -> Text {
  reply = @answer(line) catch rejection { return "ERR {rejection.words()}" }
  reply.strip_suffix("\n") else panic("a reply ends with a newline")
}

// A shutdown cancels a request that outlasts it. No scene can show that, as work takes no time
// there, so this asks from a task whose deadline has passed.
fn Client.ask_while_canceled(edit self, line: Str) -> Text {
  tasks.limit_waits(1s, () => {
    _ = tasks.sleep(2s)
    @ask(line)
  })
}

test "a replay that's canceled is refused as busy, and leaves no pages" {
  var client = client_with_an_edit()
  expect client.ask_while_canceled("REPLAY") == "ERR busy"
  expect client.ask("PAGE 0 9") == "ERR no_replay"
  expect client.ask("REPLAY") == "OK 1 1"
}

test "a move that's canceled is refused as busy, and leaves the draft as it was" {
  var client = client_with_an_edit()
  expect client.ask_while_canceled("MOVE rpm 2000 2500") == "ERR busy"
  expect client.ask("MOVE rpm 2000 3000") == "OK 1"
}

test "a reshape, a regrid or a drift that's canceled is refused as busy, and keeps the session" {
  var client = client_with_an_edit()
  expect client.ask("REPLAY") == "OK 1 1"
  request = each("INSERT rpm 1500", "REGRID spark rpm map", "DRIFT")
  expect client.ask_while_canceled(request) == "ERR busy"
  expect client.ask("PAGE 0 9") == "LIST 1\nspark 1000 200 0 7 7"
  expect client.ask("DRIFT") == "LIST 1\nspark 1000 200 7"
}

test "a revert drops a replay's pages, even if its table hasn't been edited" {
  var client = client_with_an_edit()
  expect client.ask("REVERT spark") == "OK"
  expect client.ask("REPLAY") == "OK 0 0"
  expect client.ask("REVERT spark") == "OK"
  expect client.ask("PAGE 0 9") == "ERR no_replay"
}

test "a replay's pages outlast a refused edit, a refused replay and a repeated point" {
  var client = client_with_an_edit()
  expect client.ask("REPLAY") == "OK 1 1"
  expect client.ask("SCALE spark * * 2000000000") == "ERR overflow"
  expect client.ask("REPLAY fuel") == "ERR missing table fuel"
  expect client.ask("POINTS 1000 200") == "OK 1"
  expect client.ask("PAGE 0 9") == "LIST 1\nspark 1000 200 0 7 7"
}

// When memory is short, the runtime ends a task that holds much of it, however little that asks
// for.
test "a client keeps nothing in its connection's own memory" {
  var client = client_with_an_edit()
  for request in ["TABLE knock rpm map 9", "LIMIT spark knock 0", "MOVE rpm 2000 3000", "REPLAY"] {
    expect client.ask(request).starts_with("OK")
  }

  var other = Client.new()
  expect sim.bytes_allocated(() => { other = copy client }) == 0
  expect other.ask("PAGE 0 9") == client.ask("PAGE 0 9")
}
