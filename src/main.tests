// These tests run the real main on a simulated network and clock.
import server/scenarios { write_bytes }

fn with_server(scenario: fn()) {
  scenarios.run(main, settings: ["--listen", "127.0.0.1:8090"], scenario)
}

// Sends text on the named connection, which stays open, and returns what arrives within a second.
fn send(connection: Str, text: Str) -> Text {
  write_bytes(connection, text, 1s).bytes().utf8_lossy()
}

// Sends text, and returns the lines that arrive before the server closes the connection.
fn last_lines(connection: Str, text: Str) -> List<Text> {
  reply = write_bytes(connection, text, 1s)
  expect reply.is_closed()
  reply.bytes().utf8_lossy().lines().map(line => "{line}")
}

test "with no hops, a frame returns as it's sent" with scenarios {
  with_server(() => {
    expect send("a", "frame 2ms voice 6869\r\n")
      == "delivered 1 class=voice sent=2000 at=2000 bytes=6869\n"
    expect last_lines("a", "end\n") == ["done delivered=1"]
  })
}

test "a bad line ends the test" with scenarios {
  with_server(() => {
    expect last_lines("a", "# a comment\n\nfly\nframe 0 data 00\n")
      == ["error line 3: unknown command"]
  })
}
