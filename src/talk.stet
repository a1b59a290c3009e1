// Handles one connection: it reads each line, carries it out and sends the reply.
import error
import net
import server/listener
import server/rules
import ./edits
import ./protocol
import ./queries
import ./rejection { Rejection }
import ./state { database }

const max_line_size = 64 << 10

pub const options: listener.Options = listener.Options {
  idle_timeout: 1h,
  request_read_timeout: 30s,
  shutdown_timeout: 4s,
  files_per_connection: 0,
}

pub fn handle_connection(edit connection: listener.Connection) {
  loop {
    connection.mark_idle()  // A shutdown doesn't wait for a connection that is between requests.
    line = connection.read_line(max_line_size)
    reply = respond(line) catch rejection {
      // The client may be speaking another protocol, so its later lines mustn't run as commands.
      if rejection is :unknown { return connection.send("ERR unknown\n") }
      "ERR {rejection.words()}"
    }

    connection.send("{reply}\n")
  }
}

pub fn send_goodbye(socket: net.Conn, reason: listener.EndReason) {
  match reason {
    :full => _ = Net.write(socket, "BYE full\n")
    :idle => _ = Net.write(socket, "BYE idle\n")
    :draining => _ = Net.write(socket, "BYE shutdown\n")
    :too_long => _ = Net.write(socket, "BYE too_long\n")
    :stopped(_) | :closed | :aborted => {}
  }
}

fn respond(line: [u8]) -> Text {
  match protocol.parse(line) {
    :query(query) => queries.run(database.state().calibration(), query)
    :change(command) => database.change(rules.no_caller(), (state, _) => {
      var draft = state.calibration()
      reply = edits.apply(edit draft, command)
      state.save(draft)
      reply
    }) catch error.Error(failure) {
      Log.line("can't save a change: {failure}")
      fail if failure.had_no_effect() { Rejection.unsaved } else { Rejection.uncertain }
    }
  }
}
