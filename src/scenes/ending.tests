// Tests that a scene can start and end, and the replies that they're owed.
import net
import tasks
import /test/traffic { Traffic }
import ./client { connect }

// A test whose one frame is still in the chain, and the report that it has yet to get.
pub const one_frame_waiting = "hop channel=1 rate=8k queue=1\nframe 0 data 01\n"
pub const its_report = "delivered 1 class=data sent=0 at=1000 losses=0 bytes=01"

// The ways in which a caller can end its test: what it sends last, and how long it's then silent.
pub table Ending | text: Str | pause: Duration {
  end            | "end\n"   | 0s
  bad_line       | "fly\n"   | 0s
  long_line      | too_long  | 0s
  silence        | ""        | 4m
  part_line      | "frame 5" | 4m
}

const too_long: Text = "{"#".repeat(9000)}\n"

pub fn Ending.is_silent(self) -> Bool { @pause > 0s }

// Returns a test of spaced frames that ends in this way.
pub fn Ending.script(self, frames: Size) -> Text { Traffic.spaced.script(frames) + @text }

// Returns the reply to that script.
pub fn Ending.reply(self, frames: Size) -> List<Text> {
  last_line = match self {
    :end => "done delivered={frames} dropped=0"
    :bad_line => "error line {frames + 2}: unknown command"
    :long_line => "error line {frames + 2}: a line may have at most 8448 bytes"
    :silence | :part_line => "error nothing came for too long"
  }

  Traffic.spaced.reports(frames) + [last_line]
}

// Sends a test and lets it end. Returns the socket, and the reply that it's owed.
pub fn ended_test(frames: Size, ending: Ending) -> (net.Conn, List<Text>) {
  // The server only waits for a line once the reports so far fit in the sockets.
  count = if ending.is_silent() { min(frames, 30) } else { frames }
  socket = connect(ending.script(count))
  _ = tasks.sleep(ending.pause)
  (socket, ending.reply(count))
}
