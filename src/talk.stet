// Handles one connection: it reads each line, carries it out and sends the reply.
import net
import tasks
import server/listener
import ./client { Client }
import ./protocol { is_quick }

const max_line_size = 64 << 10

pub const options: listener.Options = listener.Options {
  idle_timeout: 1h,  // A calibrator may think for a long time with a session open.
  request_read_timeout: 30s,
  shutdown_timeout: 4s,
  queues_new_callers: false,  // or a new client's lookup could wait for another's replay to end
  // The server doesn't speak HTTP. This only turns off the listener's check for browsers, which
  // would close a connection that begins as HTTP, TLS or STUN does, with no reply. Such a line is
  // never a command, so `handle_connection` closes it instead, after `ERR unknown`.
  http: true,
  files_per_connection: 0,
  // This covers a session on the largest calibration, with all its operating points. Edited tables
  // come on top, so each edit asks whether there's memory for it.
  memory_per_connection: 8 << 20,
  // Replaying every point through every table takes about 6 s on a fast machine.
  limits: tasks.Limits { cpu: :per_slice(2m) },
}

pub fn handle_connection(edit connection: listener.Connection) {
  // Every earlier reply has gone out before a request that may be long is begun.
  claim before Client.answer(_, line) { is_quick(line) or has_flushed() }

  var client = Client.new()
  loop {
    connection.mark_idle()  // A shutdown doesn't wait for a connection that is between requests.
    line = connection.read_line(max_line_size)
    if not is_quick(line) { connection.flush() }
    reply = client.answer(line) catch rejection {
      // The client may be speaking another protocol, so its later lines mustn't run as commands.
      // But one that has begun a session speaks this one, and shouldn't lose its edits to a typo.
      if rejection is :unknown and not client.is_in_session() {
        return connection.send("ERR unknown\n")
      }

      send_reply(edit connection, line, "ERR {rejection.words()}\n")
      continue
    }

    send_reply(edit connection, line, reply.value)
  }
}

fn send_reply(edit connection: listener.Connection, line: [u8], reply: [u8]) {
  // Only a quick request's reply is held back, so a commit's confirmation waits for nothing.
  claim if succeeds and not is_quick(line) { listener.Connection.send returned _ and has_flushed() }

  connection.send(reply)
  if not is_quick(line) { connection.flush() }
}

spec fn has_flushed() -> Bool {
  after listener.Connection.send(_, _) returned _ { listener.Connection.flush returned _ }
}

pub fn send_goodbye(socket: net.Conn, reason: listener.EndReason) {
  match reason {
    :full => _ = Net.write(socket, "BYE full\n")
    :idle => _ = Net.write(socket, "BYE idle\n")
    :draining => _ = Net.write(socket, "BYE shutdown\n")
    :too_long => _ = Net.write(socket, "BYE too_long\n")
    :stopped(_) | :closed | :aborted => {}
  }
}
