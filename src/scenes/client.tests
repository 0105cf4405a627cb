// How a scene calls the server.
import net
import random
import tasks
import server/scenarios { write_bytes, write_bytes_until }

pub const server_host = "127.0.0.1"
pub const server_port = 8090

// A caller's pause that the server has to wait out, in seconds.
pub type UnderTenMinutes = Int where 0 <= it < 600

// The first three use a connection by its name, and read whatever arrives as soon as it does.

// Sends text on a connection, which stays open, and returns what arrives within a second.
pub fn send(connection: Str, text: Str) -> Text {
  write_bytes(connection, text, 1s).bytes().utf8_lossy()
}

// Sends a script, and returns the lines that arrive before the server closes the connection.
pub fn last_lines(connection: Str, script: [u8]) -> List<Text> {
  reply = write_bytes(connection, script, 1s)
  expect reply.is_closed()
  lines_of(reply.bytes())
}

// Sends a script in pieces of up to `longest` bytes, with a pause after each, and returns all the
// lines that arrive before the server closes the connection.
pub fn lines_for_pieces(connection: Str, script: [u8], longest: Size, seed: Int = 0) -> List<Text> {
  var rng = random.new(seed), heard = List<u8>(), from = 0
  loop {
    until = min(from + 1 + rng.below(longest), script.size)
    reply = if until < script.size {
      write_bytes(connection, script[from..until], 1ms)
    } else {
      write_bytes_until(connection, script[from..], 10s, _ => false)
    }

    heard.extend(reply.bytes())
    if reply.is_closed() { return lines_of(heard) }
    expect until < script.size
    from = until
  }
}

// The rest use a socket, for a caller who chooses when to read.

// Connects, sends text, and reads nothing yet.
pub fn connect(text: Str = "") -> net.Conn {
  socket = net.connect(server_host, server_port)
  socket.add(text.bytes)
  socket
}

// Returns the lines that arrive before the server closes, pausing after each read of up to `step`.
pub fn read_lines(socket: net.Conn, pause: Duration = 0s, step: Size = 10_000) -> List<Text> {
  var heard = List<u8>()
  loop {
    match Net.read(socket, edit heard, step) {
      :ok(_) => _ = tasks.sleep(pause)
      :closed => return lines_of(heard)
      :malformed | :timed_out | :canceled => panic("the connection was reset")
    }
  }
}

// Sends a whole script before it reads anything, with any pause after each 50 KB.
pub fn pour(script: Str, pause: Duration = 0s) -> List<Text> {
  socket = connect()
  for piece in script.bytes.chunks(50_000) {
    socket.add(piece)
    _ = tasks.sleep(pause)
  }

  read_lines(socket)
}

fn lines_of(bytes: [u8]) -> List<Text> { bytes.utf8_lossy().lines().map(line => "{line}") }
