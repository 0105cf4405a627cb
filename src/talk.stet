// Handles one connection, which runs one test.
import net
import tasks
import server/listener { Connection }
import ./fields { BadLine }
import ./frames { Report }
import ./protocol { Command, max_line_size }

pub const options: listener.Options = listener.Options {
  files_per_connection: 0,
  shutdown_timeout: 4s,
  limits: tasks.Limits { cpu: :per_slice(10s), memory: (1 << 20) + 16 * max_line_size },
}

type Session { lines_read: Int = 0, delivered: Int = 0 }

pub fn handle_connection(edit connection: Connection) {
  var session = Session {}
  session.run_test(edit connection) catch BadLine(problem) {
    return connection.send("error line {session.lines_read}: {problem.message}\n")
  }

  connection.send("done delivered={session.delivered}\n")
}

fn Session.run_test(edit self, edit connection: Connection) {
  loop {
    match @read_command(edit connection) {
      :frame(frame) => {
        @delivered += 1
        connection.send(protocol.report_line(Report { number: @delivered, frame, at: frame.sent }))
      }
      :end => return
    }
  }
}

fn Session.read_command(edit self, edit connection: Connection) -> Command {
  loop {
    connection.mark_idle()  // A shutdown doesn't wait for a caller who is between lines.
    @lines_read += 1
    if protocol.parse_line(connection.read_line(max_line_size)) is some(command) { return command }
  }
}

// The listener calls this whenever a connection ends, unless handle_connection returned normally.
pub fn send_goodbye(socket: net.Conn, reason: listener.EndReason) {
  match reason {
    :full => _ = Net.write(socket, "error the server is full\n")
    :draining | :idle | :too_long | :stopped(_) | :closed | :aborted => {}
  }
}
