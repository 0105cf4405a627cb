// Who keeps a place on a full server: first during a test, and then once it's over.
import net
import tasks
import server/scenarios { checkpoint, wait }
import /src/main { with_room_for_one }
import /test/traffic { Traffic }
import ./client { UnderTenMinutes, connect, last_lines, lines_for_pieces, read_lines, send }
import ./ending { Ending, ended_test, its_report, one_frame_waiting }

test "a caller who finds the server full is told so" with scenarios {
  with_room_for_one(() => {
    expect send("a", one_frame_waiting) == ""
    expect lines_for_pieces("b", "\n", 1) == ["error the server is full"]
    expect last_lines("a", "end\n") == [its_report, "done delivered=1 dropped=0"]
  })
}

test "a caller who loses its place doesn't keep a newcomer waiting" with scenarios {
  with_room_for_one(() => {
    socket = connect(each("", "hop"))
    wait(10s)
    since = checkpoint()
    expect lines_for_pieces("b", "end\n", 4) == ["done delivered=0 dropped=0"]
    expect checkpoint().at - since.at < 3000
    expect read_lines(socket) == ["error the server is full"]
  })
}

test "frames are still reported to a slow caller who loses its place" with scenarios {
  with_room_for_one(() => {
    expect send("a", "{one_frame_waiting}frame 5 data ") == ""
    for _ in 0..8 {
      wait(10s)
      expect send("a", "0") == ""
    }

    expect lines_for_pieces("b", "end\n", 4) == ["done delivered=0 dropped=0"]
    expect last_lines("a", "") == [its_report, "error the server is full"]
  })
}

test "a caller who loses its place keeps it until its system has the reports" with scenarios {
  with_room_for_one(() => {
    socket = connect("{Traffic.spaced.script(25)}frame 50s data ")
    for round in 0..12 {
      wait(10s)
      socket.add("0".bytes)
      if round == 8 {
        expect lines_for_pieces("b", "\n", 1) == ["error the server is full"]
      }
    }

    expect read_lines(socket) == Traffic.spaced.reports(25) + ["error the server is full"]
  })
}

test "a caller who has its reply and has sent nothing more gives up its place" with scenarios {
  with_room_for_one(() => {
    (socket, reply) = ended_test(1, each(Ending.end, Ending.silence))
    wait(10s)
    expect lines_for_pieces("b", "end\n", 4) == ["done delivered=0 dropped=0"]
    expect read_lines(socket) == reply
  })
}

test "a caller who stays on after a bad line gives up its place" with scenarios {
  with_room_for_one(() => {
    socket = connect("fly\n")
    wait(10s)
    expect lines_for_pieces("b", "end\n", 4) == ["done delivered=0 dropped=0"]
    expect read_lines(socket) == ["error line 1: unknown command"]
  })
}

test "even a blank line after `end` keeps a caller's place, until it closes" with scenarios {
  with_room_for_one(() => {
    {
      socket = connect("end\n\n")
      expect read_lines(socket) == ["done delivered=0 dropped=0"]
      wait(10s)
      expect lines_for_pieces("b", "\n", 1) == ["error the server is full"]
    }  // This closes the socket.

    wait(1s)
    expect last_lines("c", "end\n") == ["done delivered=0 dropped=0"]
  })
}

test "a full server keeps the place of a caller who goes on sending after its test" with scenarios {
  with_room_for_one(() => {
    (socket, reply) = ended_test(each(1, 25, 100), each(Ending.all))
    for round in 0..3 {
      socket.add("# still here\n".bytes)
      wait(30s)
      expect lines_for_pieces("newcomer-{round}", "\n", 1) == ["error the server is full"]
    }

    expect read_lines(socket) == reply
  })
}

// Their reports are more than the caller's system takes before it's read.
type ManyFrames = Int where 25 <= it <= 125

// A simulated socket delivers what it holds even after it's closed, but a real one soon gives up.
// So this looks at whether the server still has the connection, by whether it has room for another.
test "a reply that's on its way is held for ten minutes from the last sign of its caller" (
  frames: ManyFrames,
  pause: UnderTenMinutes,
  ends_input: Bool,
) with scenarios {
  with_room_for_one(() => {
    socket = connect("{Traffic.spaced.script(frames)}end\n")
    if ends_input { Net.shutdown(socket) }
    _ = tasks.sleep(1s * pause)
    var heard = List<u8>()
    expect Net.read(socket, edit heard, 5000) is :ok(_)
    _ = tasks.sleep(595s)
    expect lines_for_pieces("b", "\n", 1) == ["error the server is full"]
    _ = tasks.sleep(10s)
    expect lines_for_pieces("c", "end\n", 4) == ["done delivered=0 dropped=0"]
  })
}
