// These tests run the real main on a simulated network and clock.
import tasks
import server/scenarios { checkpoint, close, send_sigterm, wait, write_bytes, write_bytes_until }
import /test/traffic { Traffic }
import ./scenes/ending { Ending, ended_test, its_report, one_frame_waiting }
import ./scenes/client {
  UnderTenMinutes, connect, last_lines, lines_for_pieces, pour, read_lines, send, server_host,
  server_port,
}

pub fn with_server(scene: fn()) {
  scenarios.run(main, settings: ["--listen", "{server_host}:{server_port}"], scene)
}

pub fn with_room_for_one(scene: fn()) { scenarios.run(crowded_main, scene) }

// The real server, with room for just one caller.
fn crowded_main() -> u8 {
  options = listener.Options { ..talk.options, max_connections: 1 }
  _ = listener.serve(
    server_host,
    server_port,
    options,
    port => Console.line("listening on {server_host}:{port}"),
    connection => talk.handle_connection(edit connection),
    talk.send_goodbye,
  )
  0
}

const ridge: [u8] = embed "../examples/ridge.txt"

// Callers keep seeds to repeat a run, so a change to the draws mustn't go unnoticed.
test "the example gives the reply that README.md shows" with scenarios {
  with_server(() => {
    expect last_lines("a", ridge.utf8_lossy()) == [
      "dropped 5 class=data sent=0 at=0 losses=0 hop=1 why=queue_full",
      "dropped 4 class=data sent=0 at=20000 losses=0 hop=1 why=displaced",
      "delivered 1 class=data sent=0 at=91320 losses=0 bytes=d1",
      "delivered 6 class=voice sent=20000 at=91800 losses=1 bytes=a1",
      "delivered 7 class=voice sent=40000 at=93880 losses=0 bytes=a2",
      "delivered 2 class=data sent=0 at=304000 losses=2 bytes=d2",
      "delivered 3 class=data sent=0 at=343400 losses=0 bytes=d3",
      "dropped 8 class=voice sent=400000 at=407760 losses=4 hop=3 why=interference",
      "delivered 9 class=voice sent=500000 at=506320 losses=0 bytes=a4",
      "done delivered=6 dropped=3",
    ]
  })
}

const call: [u8] = embed "../examples/call.txt"

test "the two-way example gives the reply that README.md shows" with scenarios {
  with_server(() => {
    expect last_lines("a", call.utf8_lossy()) == [
      "delivered 1 class=voice sent=0 at=5840 losses=0 bytes=a1",
      "time 5840",
      "delivered 4 class=voice sent=5840 at=13600 losses=0 bytes=b1 from=2 to=0",
      "time 13600",
      "delivered 2 class=data sent=0 at=53000 losses=0 bytes=d1 from=1 to=0",
      "delivered 3 class=data sent=0 at=92400 losses=0 bytes=d2 from=1 to=0",
      "done delivered=4 dropped=0",
    ]
  })
}

test "a caller who finds the server full is told so" with scenarios {
  with_room_for_one(() => {
    expect send("a", one_frame_waiting) == ""
    expect lines_for_pieces("b", "\n", 1) == ["error the server is full"]
    expect last_lines("a", "end\n") == [its_report, "done delivered=1 dropped=0"]
  })
}

test "frames are still reported to a slow caller who loses its place" with scenarios {
  with_room_for_one(() => {
    expect send("a", "{one_frame_waiting}frame 5 data ") == ""
    for _ in 0..8 {
      wait(10s)
      expect send("a", "0") == ""
    }

    expect lines_for_pieces("b", "end\n", 4) == ["done delivered=0 dropped=0"]
    expect last_lines("a", "") == [its_report, "error the server is full"]
  })
}

test "a caller who stays on after a bad line gives up its place" with scenarios {
  with_room_for_one(() => {
    socket = connect("fly\n")
    wait(10s)
    expect lines_for_pieces("b", "end\n", 4) == ["done delivered=0 dropped=0"]
    expect read_lines(socket) == ["error line 1: unknown command"]
  })
}

// Their reports are more than the caller's system takes before it's read.
type ManyFrames = Int where 25 <= it <= 125

// A simulated socket delivers what it holds even after it's closed, but a real one soon gives up.
// So this looks at whether the server still has the connection, by whether it has room for another.
test "a reply that's on its way is held for ten minutes from the last sign of its caller" (
  frames: ManyFrames,
  pause: UnderTenMinutes,
  ends_input: Bool,
) with scenarios {
  with_room_for_one(() => {
    socket = connect("{Traffic.spaced.script(frames)}end\n")
    if ends_input { Net.shutdown(socket) }
    _ = tasks.sleep(1s * pause)
    var heard = List<u8>()
    expect Net.read(socket, edit heard, 5000) is :ok(_)
    _ = tasks.sleep(595s)
    expect lines_for_pieces("b", "\n", 1) == ["error the server is full"]
    _ = tasks.sleep(10s)
    expect lines_for_pieces("c", "end\n", 4) == ["done delivered=0 dropped=0"]
  })
}

test "a full server keeps the place of a caller who goes on sending after its test" with scenarios {
  with_room_for_one(() => {
    (socket, reply) = ended_test(each(1, 25, 100), each(Ending.all))
    for round in 0..3 {
      socket.add("# still here\n".bytes)
      wait(30s)
      expect lines_for_pieces("newcomer-{round}", "\n", 1) == ["error the server is full"]
    }

    expect read_lines(socket) == reply
  })
}

test "a caller who has its reply and has sent nothing more gives up its place" with scenarios {
  with_room_for_one(() => {
    (socket, reply) = ended_test(1, each(Ending.end, Ending.silence))
    wait(10s)
    expect lines_for_pieces("b", "end\n", 4) == ["done delivered=0 dropped=0"]
    expect read_lines(socket) == reply
  })
}

test "a caller who loses its place doesn't keep a newcomer waiting" with scenarios {
  with_room_for_one(() => {
    socket = connect(each("", "hop"))
    wait(10s)
    since = checkpoint()
    expect lines_for_pieces("b", "end\n", 4) == ["done delivered=0 dropped=0"]
    expect checkpoint().at - since.at < 3000
    expect read_lines(socket) == ["error the server is full"]
  })
}

test "a caller who loses its place keeps it until its system has the reports" with scenarios {
  with_room_for_one(() => {
    socket = connect("{Traffic.spaced.script(25)}frame 50s data ")
    for round in 0..12 {
      wait(10s)
      socket.add("0".bytes)
      if round == 8 {
        expect lines_for_pieces("b", "\n", 1) == ["error the server is full"]
      }
    }

    expect read_lines(socket) == Traffic.spaced.reports(25) + ["error the server is full"]
  })
}
