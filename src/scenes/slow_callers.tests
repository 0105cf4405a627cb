// A caller gets its whole reply, however slowly it sends or reads and whatever it sends afterwards.
import net
import tasks
import server/scenarios { checkpoint, wait }
import /src/main { with_server }
import /test/traffic { Traffic }
import ./client { UnderTenMinutes, connect, last_lines, pour, read_lines }
import ./ending { Ending, ended_test, its_report, one_frame_waiting }

type FewFrames = Int where 0 <= it <= 100
type FrameCount = Int where 0 <= it <= 300
type UnderAMinute = Int where 0 <= it < 60     // seconds
type Gulp = Int where 20_000 <= it <= 100_000  // bytes
type PieceSize = Int where 1 <= it <= 200_000  // bytes

// Callers who are slow to read.

test "no report is lost or repeated between batches" with scenarios {
  reports = Traffic.backlog.reports(200)
  with_server(() => {
    expect last_lines("a", "{Traffic.backlog.script(200)}advance 100ms\nend\n")
      == reports[..100] + ["time 100000"] + reports[100..] + ["done delivered=200 dropped=0"]
  })
}

test "a caller who reads slowly gets every report, even if it has ended its input" with scenarios {
  with_server(() => {
    socket = connect("{Traffic.spaced.script(200)}end\n")
    if each(false, true) { Net.shutdown(socket) }
    expect read_lines(socket, 5s) == Traffic.spaced.whole_reply(200)
  })
}

test "a caller who plays back a call at its own pace gets the whole reply" with scenarios {
  frames = each(6000, 20_000)
  with_server(() => {
    socket = connect("{Traffic.call.script(frames)}end\n")

    // A real network only shows a slow reader's progress in steps, which can be minutes apart.
    expect read_lines(socket, 90s, 64 << 10) == Traffic.call.whole_reply(frames)
  })
}

test "a caller who waits five minutes before it reads gets the whole reply" with scenarios {
  frames = each(3000, 20_000)
  with_server(() => {
    socket = connect("{Traffic.call.script(frames)}end\n")
    wait(5m)
    expect read_lines(socket) == Traffic.call.whole_reply(frames)
  })
}

test "a caller who takes something every ten minutes gets a whole answer" (
  frames: FrameCount,
  gulp: Gulp,
  pause: UnderTenMinutes,
  ends_input: Bool,
) with scenarios {
  with_server(() => {
    socket = connect("{Traffic.spaced.script(frames)}end\n")
    if ends_input { Net.shutdown(socket) }
    _ = tasks.sleep(1s * pause)
    expect read_lines(socket, 1s * pause, gulp) == Traffic.spaced.whole_reply(frames)
  })
}

test "a caller who stops reading gets every report, or else no last line" with scenarios {
  pause = each(30s, 595s, 605s)
  whole = "{Traffic.backlog.reports(200).join("\n")}\ntime 1000000\ndone delivered=200 dropped=0\n"
  with_server(() => {
    socket = connect("{Traffic.backlog.script(200)}advance 1s\nend\n")
    wait(pause)
    var heard = List<u8>()
    {
      while socket.next() is some(bytes) { heard.extend(bytes) }
    } catch _ {
      expect pause > 10m
    }

    expect whole.bytes.starts_with(heard)
    expect (heard.size == whole.size) == (pause < 10m)
  })
}

// Callers who send everything before they read.

test "a caller on a slow link can send its whole script before it reads" with scenarios {
  with_server(() => {
    expect pour("{Traffic.spaced.script(500)}end\n", 5s) == Traffic.spaced.whole_reply(500)
  })
}

test "a caller on a slow link is told of a bad line, however much follows it" with scenarios {
  with_server(() => {
    expect pour("{one_frame_waiting}fly\n{Traffic.spaced.script(500)}end\n", 5s)
      == [its_report, "error line 3: unknown command"]
  })
}

test "a caller who keeps sending gets a whole answer, whatever its pace and its last line" (
  frames: FrameCount,
  ignored_frames: FrameCount,
  pause: UnderAMinute,
) with scenarios {
  ending = each(Ending.all.filter(ending => not ending.is_silent()))
  ignored = if ending is :end { "" } else { Traffic.spaced.script(ignored_frames) }
  with_server(() => {
    expect pour(ending.script(frames) + ignored, 1s * pause) == ending.reply(frames)
  })
}

test "a caller may send 16 MiB before it reads, but can't go on and on" with scenarios {
  start = each(Traffic.spaced.script(200), "fly\n")
  script = start + "{"#".repeat(1023)}\n".repeat(20 << 10)
  with_server(() => {
    socket = connect()
    var megabytes_taken = 0
    for piece in script.bytes.chunks(1 << 20) {
      socket.add(piece) catch _ { break }
      megabytes_taken += 1
      wait(10s)
    }

    // The listener may take one more as it closes, and a closed socket takes one before it resets.
    expect 16 <= megabytes_taken <= 18
  })
}

// Callers who send more once their test is over.

test "an `end` part of the way down a script costs none of the reply" with scenarios {
  frames = each(100, 3000)
  rest = Traffic.call.frames(20_000)
  with_server(() => {
    expect pour("{Traffic.call.script(frames)}end\n{rest}end\n", 1667ms)
      == Traffic.call.whole_reply(frames)
  })
}

test "a slow reader who sends comments after `end` gets the whole reply" with scenarios {
  pause = each(1s, 10s)
  with_server(() => {
    socket = connect("{Traffic.call.script(10_000)}end\n")
    lines = tasks.cancel_when(
      () => read_lines(socket, pause),
      () => {
        while tasks.sleep(10s) is :woke { _ = Net.write(socket, "# still here\n") }
      },
    )

    expect lines == Traffic.call.whole_reply(10_000)
  })
}

// The reports of 3,000 frames fit in real sockets, but simulated ones only hold those of 900. With
// more, the server isn't yet waiting for a line. slow/patience.stet has the full size.
test "an `end` that comes after a minute's silence costs none of the reply" with scenarios {
  frames = each(100, 900)
  with_server(() => {
    socket = connect(Traffic.call.script(frames))
    wait(each(80s, 5m))
    socket.add("end\n".bytes)
    wait(1s)
    expect read_lines(socket) == Traffic.call.reports(frames) + ["error nothing came for too long"]
  })
}

test "however a test ends, no later input costs any of the reply, whatever its pace" (
  frames: FewFrames,
  ending: Ending,
  pieces: [(PieceSize, u8, UnderTenMinutes); 4],
) with scenarios {
  with_server(() => {
    (socket, reply) = ended_test(frames, ending)
    for (size, byte, pause) in pieces {
      socket.add(List.filled(size, byte))
      _ = tasks.sleep(1s * pause)
    }

    expect read_lines(socket) == reply
  })
}

test "however a test ends, a full 16 MiB may follow it" with scenarios {
  with_server(() => {
    (socket, reply) = ended_test(each(1, 25, 100), each(Ending.all))
    socket.add(List.filled((16 << 20) - 2, u8('#')))
    for _ in 0..2 {
      _ = tasks.sleep(595s)
      socket.add("\n".bytes)
    }

    wait(1s)
    expect read_lines(socket) == reply
  })
}

test "however a test ends, the connection closes straight after the last line" with scenarios {
  with_server(() => {
    (socket, reply) = ended_test(each(1, 25, 100), each(Ending.all))
    since = checkpoint()
    expect read_lines(socket) == reply
    expect checkpoint().at - since.at < 100
  })
}
