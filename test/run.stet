// Checks the built server, for what a simulation can't show: real sockets, speed and memory.
// PROGRAM has the program's path, and PORT a free port.
import exec
import net
import settings
import unix

fn main() {
  program = Env.get("PROGRAM") else panic("PROGRAM isn't set")
  port = settings.port("PORT") else panic("PORT isn't set")
  command = exec.any_program(program, ["--listen", "127.0.0.1:{port}"])
  :started(server) = exec.start(command, exec.Start { output: :pipe, error: :inherit })
    else panic("the server didn't start")
  if Exec.stream(server, :output)?.next() is none { panic("the server didn't start") }

  if not rehearse(port, "frame 5 data 01\nend\n")
      .starts_with("delivered 1 class=data sent=5 at=5 bytes=01\n") {
    panic("the frame didn't return")
  }

  // On Windows, :term is a kill.
  stopped = exec.stop(server, :term, 10s)
  if stopped is not :exited(0) and Process.system() is not :windows {
    panic("the server didn't stop cleanly")
  }
}

// Sends a whole test before it reads anything, as a simple caller would, and returns the reply.
fn rehearse(port: net.Port, script: Str) -> Text {
  socket = net.connect("127.0.0.1", port)
  socket.add(script.bytes)
  read_to_end(socket)
}

fn read_to_end(socket: net.Conn) -> Text {
  var reply = List<u8>()
  while socket.next() is some(bytes) { reply.extend(bytes) }
  reply.utf8_lossy()
}
