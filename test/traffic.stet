// Long runs of frames over one clean hop, and the reports that they're owed. The scenes in src/ and
// the scripts both use them. The reports are worked out here, with none of the server's code.

// `gap` is the time between frames, and `airtime` is what each one takes, in microseconds.
// - `backlog` sends its frames all at once, so it can have up to 200.
// - `spaced` has reports of 2 KB each, which soon fill a batch or a socket.
// - `call` is 20 small frames a second, whose reports take about 70 bytes each.
// - `largest` has the largest frames, each of which is sent just as the one before it arrives.
pub table Traffic | rate: Str | queue: Int | frame_size: Size | gap: Int  | airtime: Int {
  backlog         | "8M"      | 200        | 1000             | 0         | 1000
  spaced          | "8M"      | 1          | 1000             | 1_000_000 | 1000
  call            | "1M"      | 10         | 1                | 50_000    | 8
  largest         | "32768"   | 1          | 4096             | 1_000_000 | 1_000_000
}

// Returns the hop's line and the frames' lines, with no `end`.
pub fn Traffic.script(self, count: Size) -> Text {
  "hop channel=1 rate={@rate} queue={@queue}\n{@frames(count)}"
}

pub fn Traffic.frames(self, count: Size) -> Text {
  payload = @payload()
  List.filled_by(count, i => "frame {i * @gap / 1000}ms data {payload}\n").join("")
}

pub fn Traffic.reports(self, count: Size) -> List<Text> {
  payload = @payload()
  List.filled_by(count, i => {
    sent = i * @gap
    start = max(sent, i * @airtime)  // It may have to wait for all of those before it.
    "delivered {i + 1} class=data sent={sent} at={start + @airtime} losses=0 bytes={payload}"
  })
}

// Returns the reply to the script and an `end`.
pub fn Traffic.whole_reply(self, count: Size) -> List<Text> {
  @reports(count) + ["done delivered={count} dropped=0"]
}

fn Traffic.payload(self) -> Text { "5a".repeat(@frame_size) }
