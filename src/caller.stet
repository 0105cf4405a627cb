// Keeps a connection going for a simple caller, which sends its whole test before it reads. That
// can take minutes on a slow link. The listener's own writes and its close give up on a caller who
// isn't reading, even one who's still sending.
import net
import tasks
import server/listener { Connection, EndReason }

// We read on by this much for a caller who isn't reading, or each side would wait for the other.
pub const max_read_ahead = 16 << 20

// The first read after some input was consumed moves all of the rest, so we don't top up in sips.
const extra_read_ahead = 1 << 20

// How long a reply waits with no sign of the caller sending or taking anything. A slow reader's
// system only takes more in steps of over 100 KB, so for minutes it looks like one that has
// stopped.
const patience = 10m

// Looks out for those signs.
type Watch { last_sign: MonotonicTime, untaken: Int = 0 }

fn Watch.new() -> Watch { Watch { last_sign: Clock.monotonic() } }

fn Watch.note_sign(edit self) { @last_sign = Clock.monotonic() }

fn Watch.quiet_time(self) -> Duration { Clock.monotonic() - @last_sign }

// Finds out how much of what was written the caller's system has yet to take.
fn Watch.look(edit self, socket: net.ConnId) {
  untaken = Net.unacked_bytes(socket)
  if untaken != @untaken { @note_sign() }
  @untaken = untaken
}

// Writes all of `bytes`. Input that arrives meanwhile is kept for the connection's next read.
pub fn write(edit connection: Connection, bytes: [u8]) fails EndReason {
  claim connection.consumed == old connection.consumed

  // Each write begins where the last one stopped, and together they take it all.
  claim before Net.write_some(_, rest) {
    rest == bytes[Net.write_some.calls.sum(call => bytes_taken(call.result))..]
  }

  claim if succeeds {
    Net.write_some.calls.sum(call => bytes_taken(call.result)) == bytes.size
  }

  claim never uses network except [
    Net.write_some,
    Net.peek,
    Net.wait_for_any,
    Net.unacked_bytes,
    Connection.fill_buffer,
  ]

  socket = connection.socket
  var written = 0, watch = Watch.new()
  var wants_input = connection.buffered_size() < max_read_ahead
  loop {
    invariant written == Net.write_some.calls.sum(call => bytes_taken(call.result))

    :sent(count) = Net.write_some(socket, bytes[written..]) else fail EndReason.aborted
    written += count
    if written == bytes.size { return }
    if count > 0 { watch.note_sign() }

    may_read = wants_input and connection.buffered_size() < max_read_ahead + extra_read_ahead
    if may_read and Net.peek(socket) is :has_input {
      // The session finds out why the input ended once it has read that far.
      connection.fill_buffer() catch _ { wants_input = false }
      watch.note_sign()
    } else {
      // A slow reader makes room long before the system says that there is some.
      _ = tasks.limit_waits(1s, () => {
        Net.wait_for_any(if may_read { [socket] } else { [] }, [socket])
      })
    }

    watch.look(socket)
    if tasks.is_canceled() or watch.quiet_time() > patience { fail EndReason.aborted }
  }
}

spec fn bytes_taken(outcome: Net.write_some?) -> Int {
  if outcome is some(:sent(count)) { count } else { 0 }
}

// Ends the reply, and ignores the caller's input until closing can do no harm. Our system would
// soon give up on what a closed socket still held, and would answer more input with a reset.
pub fn see_off(edit connection: Connection) {
  claim never uses network except [
    Net.shutdown,
    Net.peek,
    Net.wait_for_any,
    Net.unacked_bytes,
    Connection.read_some,
  ]

  socket = connection.socket
  Net.shutdown(socket)
  connection.idle_timeout = patience

  // A caller who has sent more than its test may well send more again, so it keeps its place.
  connection.evict_when_full = if connection.buffered_size() == 0 { :any_idle } else { :never }
  connection.skip(connection.buffered_size())
  var watch = Watch.new(), discarded = 0, may_read = true
  while not listener.is_draining() and not tasks.is_canceled() {
    connection.mark_idle()
    watch.look(socket)
    input = Net.peek(socket)
    is_all_taken = watch.untaken == 0
    if input is :broken or watch.quiet_time() > patience or (is_all_taken and not may_read) {
      return
    }

    // A full listener can evict a session that waits in a read, so that wait is left until last.
    if may_read and (input is :has_input or is_all_taken) {
      bytes = connection.read_some(64 << 10) catch _ {
        may_read = false
        continue
      }

      discarded += bytes.size
      may_read = discarded <= max_read_ahead
      connection.evict_when_full = :never
      watch.note_sign()
    } else {
      // Nothing wakes us when the reply is taken. Looking often at first frees a quick caller's
      // place.
      _ = tasks.limit_waits(watch.quiet_time().clamp(10ms, 1s), () => {
        Net.wait_for_any(if may_read { [socket] } else { [] }, [])
      })
    }
  }
}
