// Starts the built server for a script. PROGRAM has the program's path, and PORT a free port.
import exec
import net
import settings

const host = "127.0.0.1"

// Returns the server and its port, once it's listening.
pub fn start() -> (exec.Child, net.Port) {
  program = Env.get("PROGRAM") else panic("PROGRAM isn't set")
  port = settings.port("PORT") else panic("PORT isn't set")
  command = exec.any_program(program, ["--listen", "{host}:{port}"])
  :started(server) = exec.start(command, exec.Start { output: :pipe, error: :inherit })
    else panic("the server didn't start")
  if Exec.stream(server, :output)?.next() is none { panic("the server didn't start") }
  (server, port)
}

pub fn connect(port: net.Port) -> net.Conn { net.connect(host, port) }
