// Tests that stop before their `end`: at a bad line, in silence, by hanging up, or at a shutdown.
import tasks
import server/scenarios { checkpoint, close, send_sigterm, wait }
import /src/main { with_server }
import /test/traffic { Traffic }
import ./client { connect, last_lines, read_lines, send }
import ./ending { Ending, ended_test, its_report, one_frame_waiting }

test "frames are still reported after a bad line" with scenarios {
  with_server(() => {
    expect last_lines("a", "{one_frame_waiting}fly\n")
      == [its_report, "error line 3: unknown command"]
    expect last_lines("b", "{one_frame_waiting}frame 0 data {"0".repeat(9000)}\n")
      == [its_report, "error line 3: a line may have at most 8448 bytes"]
  })
}

test "`end` only counts by itself, and with its newline" with scenarios {
  script = "hop channel=1 rate=8k queue=1\nframe 0 data aa\n"
  report = "delivered 1 class=data sent=0 at=1000 losses=0 bytes=aa"
  with_server(() => {
    expect last_lines("a", "{script}end now\n") == [report, "error line 3: unknown command"]
    socket = connect("{script}end")
    Net.shutdown(socket)
    expect read_lines(socket) == [report, "error the input stopped before end"]
  })
}

test "frames are still reported to a caller who goes quiet" with scenarios {
  with_server(() => {
    expect send("a", one_frame_waiting + each("", "frame 5 da")) == ""
    wait(60s)
    expect last_lines("a", "") == [its_report, "error nothing came for too long"]
  })
}

test "a caller who hangs up leaves nothing behind" with scenarios {
  with_server(() => {
    expect send("a", one_frame_waiting) == ""
    close("a")
    expect last_lines("a", "{one_frame_waiting}end\n") == [its_report, "done delivered=1 dropped=0"]
  })
}

test "frames are still reported at a shutdown, which doesn't wait for the caller" with scenarios {
  with_server(() => {
    expect send("a", one_frame_waiting) == ""
    since = checkpoint()
    send_sigterm()
    expect since.exit_codes() == [0]
    expect checkpoint().at - since.at < 1000
    expect last_lines("a", "") == [its_report, "error the server is shutting down"]
  })
}

test "a shutdown stops a long script in time to report its frames" with scenarios {
  with_server(() => {
    socket = connect("{Traffic.spaced.script(1000)}end\n")
    (_, lines) = tasks.all(() => send_sigterm(), () => read_lines(socket, 50ms))
    expect lines == Traffic.spaced.reports(lines.size - 1) + ["error the server is shutting down"]
  })
}

type Percent = Int where 0 <= it <= 100

test "whenever a shutdown comes, a caller who keeps reading gets a whole answer" (
  lateness: Percent,
  slowness: Percent,
) with scenarios {
  ending = each(Ending.all)
  with_server(() => {
    socket = connect(ending.script(500))
    (_, lines) = tasks.all(
      () => {
        wait(5s * lateness / 100)
        send_sigterm()
      },
      () => read_lines(socket, 100ms * slowness / 100),
    )

    expect lines == Traffic.spaced.reports(lines.size - 1) + ["error the server is shutting down"]
      or (not ending.is_silent() and lines == ending.reply(500))
  })
}

test "a shutdown doesn't wait for a caller who was told of a bad line" with scenarios {
  with_server(() => {
    socket = connect("fly\nend")
    wait(1s)
    since = checkpoint()
    send_sigterm()
    expect checkpoint().at - since.at < 1000
    expect read_lines(socket) == ["error line 1: unknown command"]
  })
}

test "a shutdown doesn't wait long for a caller whose test is over" with scenarios {
  with_server(() => {
    (socket, reply) = ended_test(each(1, 25), each(Ending.all))
    wait(1m)
    since = checkpoint()
    send_sigterm()
    expect since.exit_codes() == [0]
    expect checkpoint().at - since.at <= 4000
    expect read_lines(socket) == reply
  })
}
