// Reads the caller's lines.
import codec
import ./fields { BadLine, Fields, bits_a_second, microseconds, read_number, whole_number }
import ./frames { Class, Frame, Timestamp, Trip, max_frame_size, max_timestamp }
import ./plan {
  Bursts, Channel, HopIndex, HopPlan, Spell, certain, default_retries, hop_index, max_channel,
  max_delay, max_hops, max_queued_frames, max_rate, max_retries,
}

pub const max_line_size = 2 * max_frame_size + 256

// A test describes its chain first, and then acts on it.
pub type Command = describe(Description) | act(Action)
pub type Description = seed(Int) | hop(HopPlan) | spell(Spell)
pub type Action = frame(Frame) | retune(Retune) | advance(Timestamp) | wait(Timestamp) | end
pub data Retune { time: Timestamp, hop: HopIndex, channel: Channel }

// Returns none for a line that's blank, or is only a comment.
pub fn parse_line(line: [u8]) -> Command? fails BadLine {
  text = line.cut('#').0.utf8() else fail BadLine { message: "the line isn't text" }
  words = text.words().list()
  match words {
    [] => none
    ["seed", seed] =>
      :describe(:seed(read_number("the seed", seed, whole_number, 0, Int.max_value())))
    ["hop", ..] => :describe(:hop(parse_hop(words[1..])))
    ["interference", ..] => :describe(:spell(parse_spell(words[1..])))
    ["frame", ..] => :act(:frame(parse_frame(words[1..])))
    ["retune", ..] => :act(:retune(parse_retune(words[1..])))
    ["advance", time] => :act(:advance(parse_timestamp(time)))
    ["wait", time] => :act(:wait(parse_timestamp(time)))
    ["end"] => :act(:end)
    ["seed", ..] => fail BadLine { message: "expected seed NUMBER" }
    ["advance", ..] => fail BadLine { message: "expected advance TIME" }
    ["wait", ..] => fail BadLine { message: "expected wait TIME" }
    else => fail BadLine { message: "unknown command" }
  }
}

fn parse_hop(words: [Str]) -> HopPlan {
  given = Fields.read(words, [
    "channel", "rate", "queue", "overhead", "loss", "burst", "every", "retries", "backoff",
    "back_rate", "back_loss",
  ])
  HopPlan {
    channel: given.required("channel", whole_number, 0, max_channel),
    rate: given.required("rate", bits_a_second, 1, max_rate),
    queue_size: given.required("queue", whole_number, 1, max_queued_frames),
    overhead: given.optional("overhead", microseconds, 0, max_delay) else 0,
    loss: given.percent("loss") else 0,
    bursts: parse_bursts(given),
    retries: given.optional("retries", whole_number, 0, max_retries) else default_retries,
    backoff: given.optional("backoff", microseconds, 0, max_delay) else 0,
    back_rate: given.optional("back_rate", bits_a_second, 1, max_rate),
    back_loss: given.percent("back_loss"),
  }
}

fn parse_bursts(given: Fields) -> Bursts? {
  if not given.has("burst") and not given.has("every") { return none }
  period = given.required("every", microseconds, 1, max_timestamp)
  Bursts { length: given.required("burst", microseconds, 1, period), period }
}

fn parse_spell(words: [Str]) -> Spell {
  given = Fields.read(words, ["channel", "from", "until", "loss"])
  from = given.required("from", microseconds, 0, max_timestamp - 1)
  Spell {
    channel: given.required("channel", whole_number, 0, max_channel),
    from,
    until: given.required("until", microseconds, from + 1, max_timestamp),
    loss: given.percent("loss") else certain,
  }
}

fn parse_timestamp(text: Str) -> Timestamp {
  read_number("the time", text, microseconds, 0, max_timestamp)
}

fn parse_frame(words: [Str]) -> Frame {
  [time, class_name, hex, ..] = words else fail BadLine { message: "expected frame TIME CLASS HEX" }
  sent = parse_timestamp(time)
  class = Class.from_name(class_name)
    else fail BadLine { message: "the class must be voice or data" }
  payload = codec.from_hex(hex)
    else fail BadLine { message: "the bytes must be pairs of hex digits" }
  if payload.size > max_frame_size {
    fail BadLine { message: "a frame may have at most {max_frame_size} bytes" }
  }

  given = Fields.read(words[3..], ["size", "from", "to"])
  size = given.optional("size", whole_number, payload.size, max_frame_size)
  Frame { sent, class, size: size else payload.size, payload, trip: parse_trip(given) }
}

fn parse_trip(given: Fields) -> Trip? {
  if not given.has("from") and not given.has("to") { return none }
  from = given.required("from", whole_number, 0, max_hops)
  to = given.required("to", whole_number, 0, max_hops)
  if from == to {
    fail BadLine { message: "from and to must be different sites" }
  }

  Trip { from, to }
}

fn parse_retune(words: [Str]) -> Retune {
  [time, ..] = words else fail BadLine { message: "expected retune TIME hop=N channel=C" }
  given = Fields.read(words[1..], ["hop", "channel"])
  Retune {
    time: parse_timestamp(time),
    hop: hop_index(given.required("hop", whole_number, 1, max_hops)),
    channel: given.required("channel", whole_number, 0, max_channel),
  }
}
