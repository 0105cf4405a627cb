// Checks the built server, for what a simulation can't show: real sockets, speed and memory.
import exec
import net
import tasks
import unix
import ./built_server { connect }
import ./traffic { Traffic }

fn main() {
  (server, port) = built_server.start()
  check_pouring(port)
  check_largest_chain(port)
  check_full_both_ways(port)
  check_many_moves(port)
  check_many_callers(port)
  check_half_close(port)
  check_pouring_past_bad_line(port)
  check_pouring_past_end(port)

  // On Windows, :term is a kill.
  stopped = exec.stop(server, :term, 10s)
  if stopped is not :exited(0) and Process.system() is not :windows {
    panic("the server didn't stop cleanly")
  }
}

// Nearly 16 MiB goes each way, which is more than the sockets hold.
fn check_pouring(port: net.Port) {
  reply = rehearse(port, "{Traffic.largest.script(2000)}end\n")
  if reply != "{Traffic.largest.whole_reply(2000).join("\n")}\n" {
    panic("the poured frames didn't all return")
  }
}

// The most hops, full of the largest frames, at the slowest speed and the latest time.
fn check_largest_chain(port: net.Port) {
  slowest = "channel=1 rate=1 overhead=10s loss=50% retries=15 backoff=10s"
  script = "hop queue=9937 {slowest}\n"
    + "hop queue=1 {slowest}\n".repeat(63)
    + "frame 10000000000s data {"5a".repeat(4096)}\n".repeat(10_000)
    + "end\n"
  check_each_reported_once(rehearse(port, script), 10_000)
}

// The same, with every queue full in both directions, of frames that have all the way to go.
fn check_full_both_ways(port: net.Port) {
  slowest = "channel=1 rate=1 overhead=10s loss=50% retries=15 backoff=10s"
  frame = "frame 10000000000s data {"5a".repeat(4096)}"
  var script = "hop queue=172 {slowest}\n" + "hop queue=156 {slowest}\n".repeat(63)
  for hop in 1..=64 {
    pair = "{frame} from={hop - 1} to=64\n{frame} from={hop} to=0\n"
    script.add(pair.repeat(if hop == 1 { 172 } else { 156 }))
  }

  reply = rehearse(port, "{script}end\n")
  check_each_reported_once(reply, 20_000)
  if reply.contains(" at=10000000000000000 ") { panic("the queues didn't take all of the frames") }
}

// The most hops, with full queues both ways, are moved again and again over every channel. Nothing
// spoils an attempt, so each frame has to be delivered, in its queue's order.
fn check_many_moves(port: net.Port) {
  var script = "hop channel=1 rate=8k queue=156 retries=0\n".repeat(64)
  for hop in 1..=64 {
    pair = "frame 0 data 01 from={hop - 1} to={hop}\nframe 0 data 01 from={hop} to={hop - 1}\n"
    script.add(pair.repeat(156))
  }

  for i in 0..200_000 {
    script.add("retune {3 * i} hop={1 + i % 64} channel={i / 3 % 256}\n")
  }

  reply = rehearse(port, "{script}end\n")
  check_each_reported_once(reply, 19_968)
  if not reply.ends_with(" dropped=0\n") { panic("moving a hop dropped a frame") }
  for _, lines in reply.lines().group_by(line => "{line.cut_text(" from=").1 else ""}") {
    if not lines.filter_map(line => line.words().get(1)?.to_int()).is_sorted() {
      panic("moving a hop changed the order of its frames")
    }
  }
}

fn check_many_callers(port: net.Port) {
  var script = "seed 5\n" + "hop channel=1 rate=1M queue=8 loss=30% burst=9ms every=1s\n".repeat(3)
  for i in 0..2000 {
    script.add("frame {i}ms {if i % 5 == 0 { "voice" } else { "data" }} 00 size=50\n")
  }

  script.add("end\n")
  alone = rehearse(port, script)
  check_each_reported_once(alone, 2000)

  // The first sends its script whole, and each of the others cuts it in different places.
  replies = tasks.map_index(20, i => rehearse_in_pieces(port, script, script.size / (1 + 7 * i)))
  if replies.any(reply => reply != alone) {
    panic("the same test in pieces gave different results")
  }

  if tasks.map_index(20, _ => rehearse(port, script)).any(reply => reply != alone) {
    panic("the same test gave different results")
  }
}

fn check_half_close(port: net.Port) {
  socket = connect(port)
  socket.add("hop channel=1 rate=8k queue=1\nframe 0 data 01\nframe 5 data 02".bytes)
  Net.shutdown(socket)
  report = "delivered 1 class=data sent=0 at=1000 losses=0 bytes=01"
  if read_to_end(socket) != "{report}\nerror the input stopped before end\n" {
    panic("a caller who stopped sending didn't get its report")
  }
}

// Closing a socket with unread input resets it, which could destroy reports on their way back.
fn check_pouring_past_bad_line(port: net.Port) {
  frames = "frame 0 data {"5a".repeat(1000)}\n".repeat(1000)
  reply = rehearse(port, "hop channel=1 rate=8k queue=1000\n{frames}fly\n{frames.repeat(3)}")
  lines = reply.lines()
  if lines.size != 1001 or lines.last() != "error line 1002: unknown command" {
    panic("a caller who sent on after a bad line didn't get its reports")
  }
}

// The most that may follow a test, sent for longer than the listener's own close would wait.
fn check_pouring_past_end(port: net.Port) {
  socket = connect(port)
  socket.add("{Traffic.call.script(3000)}end\n".bytes)
  for _ in 0..4 {
    _ = tasks.sleep(3s)
    socket.add("end\n".repeat(1 << 20).bytes)
  }

  check_each_reported_once(read_to_end(socket), 3000)
}

fn check_each_reported_once(reply: Str, frame_count: Size) {
  lines = reply.lines()
  if lines.last()?.starts_with("done ") != true { panic("the test didn't finish") }
  numbers = lines[..lines.size - 1].filter_map(line => line.words().get(1)?.to_int())
  if numbers.sorted() != List.filled_by(frame_count, i => i + 1) {
    panic("a frame wasn't reported exactly once")
  }
}

// Sends a whole test before it reads anything, as a simple caller would, and returns the reply.
fn rehearse(port: net.Port, script: Str) -> Text {
  socket = connect(port)
  socket.add(script.bytes)
  read_to_end(socket)
}

fn rehearse_in_pieces(port: net.Port, script: Str, piece_size: Int) -> Text {
  socket = connect(port)
  for piece in script.bytes.chunks(piece_size) {
    socket.add(piece)
    _ = tasks.sleep(1ms)
  }

  read_to_end(socket)
}

fn read_to_end(socket: net.Conn) -> Text {
  var reply = List<u8>()
  while socket.next() is some(bytes) { reply.extend(bytes) }
  reply.utf8_lossy()
}
