// Reads the caller's lines, and writes the server's.
import codec
import ./fields { BadLine, Fields, microseconds, read_number, whole_number }
import ./frames { Class, Frame, Report, Timestamp, max_frame_size, max_timestamp }

pub const max_line_size = 2 * max_frame_size + 256

pub type Command = frame(Frame) | end

// Returns none for a line that's blank, or is only a comment.
pub fn parse_line(line: [u8]) -> Command? fails BadLine {
  text = line.cut('#').0.utf8() else fail BadLine { message: "the line isn't text" }
  words = text.words().list()
  match words {
    [] => none
    ["frame", ..] => :frame(parse_frame(words[1..]))
    ["end"] => :end
    else => fail BadLine { message: "unknown command" }
  }
}

fn parse_timestamp(text: Str) -> Timestamp {
  read_number("the time", text, microseconds, 0, max_timestamp)
}

fn parse_frame(words: [Str]) -> Frame {
  [time, class_name, hex, ..] = words else fail BadLine { message: "expected frame TIME CLASS HEX" }
  sent = parse_timestamp(time)
  class = Class.from_name(class_name)
    else fail BadLine { message: "the class must be voice or data" }
  payload = codec.from_hex(hex)
    else fail BadLine { message: "the bytes must be pairs of hex digits" }
  if payload.size > max_frame_size {
    fail BadLine { message: "a frame may have at most {max_frame_size} bytes" }
  }

  size =
    Fields.read(words[3..], ["size"]).optional("size", whole_number, payload.size, max_frame_size)
  Frame { sent, class, size: size else payload.size, payload }
}

pub fn report_line(report: Report) -> Text {
  Report { number, frame, at } = report
  about = "{number} class={frame.class.name} sent={frame.sent} at={at}"
  "delivered {about} bytes={codec.hex(frame.payload)}\n"
}
