// Tries the built server with slow callers, in real time. That takes about 17 minutes, so the gate
// doesn't run it. A simulated network hides how coarsely a real one shows a reader's progress, and
// that the system soon gives up on what a closed socket still holds.
//
//     stet build && PROGRAM=$PWD/tmp/main PORT=9100 stet run slow/patience.stet
import exec
import net
import tasks
import /test/built_server { connect }
import /test/traffic { Traffic }

// What a caller does after its frames.
type Ending = end | half_close | more_frames | comments | late_end

table Caller          | frames: Int | ending: Ending | wait_to_read: Duration | bytes_a_second: Int {
  plays_back_a_call   | 6000        | :end           | 0s                     | 1400
  reads_a_long_reply  | 20_000      | :end           | 0s                     | 1400
  reads_at_safe_pace  | 12_000      | :end           | 0s                     | 1000
  pauses_short_reply  | 3000        | :end           | 5m                     | 1_000_000
  pauses_long_reply   | 20_000      | :end           | 5m                     | 1_000_000
  pauses_to_limit     | 3000        | :end           | 590s                   | 1_000_000
  pauses_input_closed | 3000        | :half_close    | 590s                   | 1_000_000
  sends_on_slowly     | 3000        | :more_frames   | 0s                     | 1_000_000
  sends_on_tiny_reply | 100         | :more_frames   | 0s                     | 1_000_000
  sends_comments      | 10_000      | :comments      | 0s                     | 10_000
  ends_too_late       | 3000        | :late_end      | 0s                     | 1_000_000
}

fn main() -> u8 {
  (server, port) = built_server.start()
  verdicts = tasks.map(Caller.all, caller => {
    is_served = gets_whole_reply(port, caller) catch _ { false }
    Log.line("{caller.name}: {if is_served { "passed" } else { "FAILED" }}")
    is_served
  })

  _ = exec.stop(server, :term, 10s)
  if verdicts.has(false) { 1 } else { 0 }
}

fn gets_whole_reply(port: net.Port, caller: Caller) -> Bool {
  socket = connect(port)
  script = Traffic.call.script(caller.frames)
  match caller.ending {
    :end | :comments => socket.add("{script}end\n".bytes)
    :half_close => {
      socket.add("{script}end\n".bytes)
      Net.shutdown(socket)
    }
    :more_frames => {
      for piece in "{script}end\n{Traffic.call.frames(20_000)}end\n".bytes.chunks(1500) {
        socket.add(piece)
        _ = tasks.sleep(50ms)
      }
    }
    :late_end => {
      socket.add(script.bytes)
      _ = tasks.sleep(80s)
      socket.add("end\n".bytes)
    }
  }

  _ = tasks.sleep(caller.wait_to_read)
  reply = tasks.cancel_when(
    () => read_to_end(socket, caller.bytes_a_second),
    () => {
      while tasks.sleep(10s) is :woke {
        if caller.ending is :comments { _ = Net.write(socket, "# still here\n") }
      }
    },
  )

  last_line = if caller.ending is :late_end {
    "error nothing came for too long"
  } else {
    "done delivered={caller.frames} dropped=0"
  }

  reply == "{Traffic.call.reports(caller.frames).join("\n")}\n{last_line}\n"
}

// Returns none if the connection is reset.
fn read_to_end(socket: net.Conn, bytes_a_second: Int) -> Text? {
  var reply = List<u8>()
  loop {
    match Net.read(socket, edit reply, bytes_a_second / 10) {
      :ok(_) => _ = tasks.sleep(100ms)
      :closed => return reply.utf8_lossy()
      :malformed | :timed_out | :canceled => return none
    }
  }
}
