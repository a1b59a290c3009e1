// Handles one connection: it reads each line, carries it out and sends the reply.
import net
import tasks
import server/listener
import ./client { Client }

const max_line_size = 64 << 10

pub const options: listener.Options = listener.Options {
  idle_timeout: 1h,  // A calibrator may think for a long time with a session open.
  request_read_timeout: 30s,
  shutdown_timeout: 4s,
  queues_new_callers: false,  // or a new client's lookup could wait for another's replay to end
  // A browser's first line is never a command, so it gets `ERR unknown` and is closed like any
  // other.
  http: true,
  files_per_connection: 0,
  // This covers a session on the largest calibration, with all its operating points. Edited tables
  // come on top, so each edit asks whether there's memory for it.
  memory_per_connection: 8 << 20,
  // Replaying every point through every table takes about 6 s on a fast machine.
  limits: tasks.Limits { cpu: :per_slice(2m) },
}

pub fn handle_connection(edit connection: listener.Connection) {
  // Every earlier reply has gone out before any request but a lookup is begun.
  claim before Client.answer(_, line) { is_lookup(line) or has_flushed() }

  var client = Client.new()
  loop {
    connection.mark_idle()  // A shutdown doesn't wait for a connection that is between requests.
    line = connection.read_line(max_line_size)
    reply = client.answer(line) catch rejection {
      // The client may be speaking another protocol, so its later lines mustn't run as commands.
      // But one that has begun a session speaks this one, and shouldn't lose its edits to a typo.
      if rejection is :unknown and not client.is_in_session() {
        return connection.send("ERR unknown\n")
      }

      connection.send("ERR {rejection.words()}\n")
      continue
    }

    connection.send(reply.value)
  }
}

// A lookup takes far less time than a write to the socket, so a run of them shares one.
fn is_lookup(line: [u8]) -> Bool { line.starts_with("LOOKUP ") }

spec fn has_flushed() -> Bool {
  after listener.Connection.send(_, _) returned _ { listener.Connection.flush returned _ }
}

pub fn send_goodbye(socket: net.Conn, reason: listener.EndReason) {
  match reason {
    :full => _ = Net.write(socket, "BYE full\n")
    :idle => _ = Net.write(socket, "BYE idle\n")
    :draining => _ = Net.write(socket, "BYE shutdown\n")
    :too_long => _ = Net.write(socket, "BYE too_long\n")
    :stopped(_) | :closed | :aborted => {}
  }
}
