// What survives a crash or a failing disk.
import server/scenarios { power_loss, set_disk_fault, start }
import ./helpers { fuel_table, send, send_all, set_up, view, with_server }

with scenarios

test "a commit survives a power failure, and an open session doesn't" {
  with_server(() => {
    set_up([fuel_table])
    send_all("ann", ["BEGIN", "TABLE boost rpm map 0"])

    power_loss()
    start([])
    expect send("bo", "AXES")
      == "LIST 3\ncoarse speed 1000 5000\nmap load 200 600\nrpm speed 1000 2000 4000"
    expect send("bo", "TABLES") == "LIST 3\nfuel coarse map\nknock rpm map\nspark rpm map"
    expect send("bo", "SHOW spark")
      == "LIST 3\nspeeds 1000 2000 4000\nload 200 100 200 300\nload 600 50 120 260"
    expect send("bo", "LOOKUP spark 3000 200") == "OK 250"
  })
}

// This runs many times, each with a different fault: a crash, a power loss, a full disk or a failed
// sync, at each write and sync in turn.
test "whatever fails, an axis and its tables are saved together, and a confirmed commit is kept" {
  with_server(() => {
    set_up([fuel_table])
    before = view("owner")
    send_all("ann", ["BEGIN", "MOVE rpm 2000 2500"])
    after = view("ann")
    received = simulate(() => send("ann", "COMMIT"))

    // One of the faults is a shutdown, whose notice comes after the reply or in its place.
    reply = received.trim_suffix("BYE shutdown").trim_end()

    // A commit whose connection was reset may still be on its way to the disk, so the reader needs
    // a session to see just one version.
    send_all("reader", ["BEGIN"])
    found = view("reader")
    if reply == "OK 2" {
      expect found == after
    } else if reply == "ERR unsaved" {
      expect found == before
    } else {
      expect reply is "" | "ERR uncertain"
      expect found == before or found == after
    }
  })
}

test "a commit that can't be saved isn't seen, and can be tried again" {
  with_server(() => {
    send_all("ann", ["BEGIN", "AXIS rpm speed 1 2"])
    set_disk_fault(:full)
    expect send("ann", "COMMIT") == "ERR unsaved"
    expect send("bo", "AXES") == "LIST 0"

    set_disk_fault(:ok)
    expect send("ann", "COMMIT") == "OK 1"
  })
}
