// Sends a reply to a caller who may be slow to take it, and ends the connection without losing any.
// A simple caller sends its whole test before it reads, which can take minutes on a slow link.
// Another reads slowly, or goes on sending after its test. The listener's own writes and its close
// would give up on any of them too soon.
import net
import tasks
import server/listener { Connection, EndReason, EvictionPolicy }

// We read on by this much for a caller who isn't reading, or each side would wait for the other.
pub const max_read_ahead = 16 << 20

// The first read after some input was consumed moves all of the rest, so we don't top up in sips.
const extra_read_ahead = 1 << 20

// Once a test is over, this much more input is read and thrown away, a piece at a time.
const max_ignored_input = 16 << 20
const ignored_piece_size = 64 << 10

// How long a reply waits with no sign of the caller sending or taking anything. A slow reader's
// system only takes more in steps of over 100 KB, so for minutes it looks like one that has
// stopped.
const patience = 10m

// Nothing wakes us when the caller's system takes some of a reply, so we look after each pause.
const shortest_pause = 10ms
const longest_pause = 1s

// Looks out for signs of the caller.
type Watch { last_sign: MonotonicTime, untaken: Int = 0 }

fn Watch.new() -> Watch { Watch { last_sign: Clock.monotonic() } }

fn Watch.note_sign(edit self) { @last_sign = Clock.monotonic() }

fn Watch.quiet_time(self) -> Duration { Clock.monotonic() - @last_sign }

fn Watch.is_out_of_patience(self) -> Bool { @quiet_time() > patience }

// Finds out how much of what was written the caller's system has yet to take.
fn Watch.look(edit self, socket: net.ConnId) {
  untaken = Net.unacked_bytes(socket)
  if untaken != @untaken { @note_sign() }
  @untaken = untaken
}

// Waits until it's time to look again. Looking often at first frees a quick caller's place.
fn Watch.pause(self, wake_on_input: [net.ConnId]) {
  length = @quiet_time().clamp(shortest_pause, longest_pause)
  _ = tasks.limit_waits(length, () => Net.wait_for_any(wake_on_input, []))
}

// Writes all of `bytes`. Input that arrives meanwhile is kept for the connection's next read.
pub fn write(edit connection: Connection, bytes: [u8]) fails EndReason {
  claim connection.consumed == old connection.consumed

  // Each write begins where the last one stopped, and together they take it all.
  claim before Net.write_some(_, rest) {
    rest == bytes[Net.write_some.calls.sum(call => bytes_taken(call.result))..]
  }

  claim if succeeds {
    Net.write_some.calls.sum(call => bytes_taken(call.result)) == bytes.size
  }

  claim never uses network except [
    Net.write_some,
    Net.peek,
    Net.wait_for_any,
    Net.unacked_bytes,
    Connection.fill_buffer,
  ]

  socket = connection.socket
  var written = 0, watch = Watch.new()
  var wants_input = connection.buffered_size() < max_read_ahead
  loop {
    invariant written == Net.write_some.calls.sum(call => bytes_taken(call.result))

    :sent(count) = Net.write_some(socket, bytes[written..]) else fail EndReason.aborted
    written += count
    if written == bytes.size { return }
    if count > 0 { watch.note_sign() }

    may_read = wants_input and connection.buffered_size() < max_read_ahead + extra_read_ahead
    if may_read and Net.peek(socket) is :has_input {
      // The session finds out why the input ended once it has read that far.
      connection.fill_buffer() catch _ { wants_input = false }
      watch.note_sign()
    } else {
      // A slow reader makes room long before the system says that there is some.
      _ = tasks.limit_waits(longest_pause, () => {
        Net.wait_for_any(if may_read { [socket] } else { [] }, [socket])
      })
    }

    watch.look(socket)
    if tasks.is_canceled() or watch.is_out_of_patience() { fail EndReason.aborted }
  }
}

spec fn bytes_taken(outcome: Net.write_some?) -> Int {
  if outcome is some(:sent(count)) { count } else { 0 }
}

// Nothing more is to be gained by keeping the connection.
type GiveUp {}

// Ends the reply, and keeps the connection until closing can do no harm. Our system would soon give
// up on what a closed socket still held, and would answer more input with a reset.
pub fn see_off(edit connection: Connection) {
  claim never uses network except [
    Net.shutdown,
    Net.peek,
    Net.wait_for_any,
    Net.unacked_bytes,
    Connection.read_some,
  ]

  Net.shutdown(connection.socket)
  var watch = Watch.new()
  {
    ignore_input(edit connection, edit watch)
    wait_until_taken(edit connection, edit watch)
  } catch GiveUp(_) {}
}

// Throws the caller's input away, until it ends or there has been too much.
fn ignore_input(edit connection: Connection, edit watch: Watch) fails GiveUp {
  connection.idle_timeout = patience
  connection.evict_when_full = eviction_policy(has_sent_past_test: connection.buffered_size() > 0)
  connection.skip(connection.buffered_size())

  var ignored = 0
  while ignored <= max_ignored_input {
    match check_on(edit connection, edit watch) {
      // A full listener can only evict a session that waits in a read. So a read isn't left to wait
      // until the caller's system has the whole reply.
      :reply_taken | :input_waiting => {
        bytes = connection.read_some(ignored_piece_size) catch _ { return }
        ignored += bytes.size
        connection.evict_when_full = eviction_policy(has_sent_past_test: true)
        watch.note_sign()
      }
      :quiet => watch.pause(wake_on_input: [connection.socket])
    }
  }
}

fn wait_until_taken(edit connection: Connection, edit watch: Watch) fails GiveUp {
  while check_on(edit connection, edit watch) is not :reply_taken { watch.pause(wake_on_input: []) }
}

// A caller who has sent more than its test may well send more again, so it keeps its place.
fn eviction_policy(has_sent_past_test: Bool) -> EvictionPolicy {
  if has_sent_past_test { :never } else { :any_idle }
}

// How things stand with a caller whose test is over. The first that's true counts.
type Standing = reply_taken | input_waiting | quiet

// Gives up at a shutdown, or if the caller has gone or has shown no sign for too long.
fn check_on(edit connection: Connection, edit watch: Watch) -> Standing fails GiveUp {
  if listener.is_draining() or tasks.is_canceled() { fail GiveUp {} }
  connection.mark_idle()
  watch.look(connection.socket)
  input = Net.peek(connection.socket)
  if input is :broken or watch.is_out_of_patience() { fail GiveUp {} }
  if watch.untaken == 0 {
    :reply_taken
  } else if input is :has_input {
    :input_waiting
  } else {
    :quiet
  }
}
