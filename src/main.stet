// radio-rehearsal --listen HOST:PORT
//
// Returns a caller's frames as a chain of weak radio hops would deliver them. README.md describes
// the protocol.

import cli
import cores
import net
import tasks
import server/listener
import ./talk

data Options is cli.Cli {
  listen: net.Address,  // where callers connect
}

// The exit code is 2 for a bad option, and 1 for any other failure.
fn main() {
  Options { listen: address } = cli.read<Options>("radio-rehearsal")

  // Each connection has a simulation of its own, so the cores share nothing.
  cores.each(cores.count(), _ => {
    has_listened = listener.serve(
      address.host,
      address.port,
      talk.options,
      port => Console.line("listening on {address.line_with_port(port)}"),
      connection => talk.handle_connection(edit connection),
      talk.send_goodbye,
    )
    if not has_listened { tasks.quit(1) }
  })
}
