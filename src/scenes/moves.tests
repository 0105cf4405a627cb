// Moving a hop to another channel with `retune`.
import server/scenarios
import /src/main { with_server }
import ./client { last_lines, send }
import ./ending { its_report, one_frame_waiting }

test "retune begins the test and runs the chain, but has no reply of its own" with scenarios {
  with_server(() => {
    expect last_lines("a", "hop channel=1 rate=8k queue=1\nretune 0 hop=1 channel=2\nseed 1\n")
      == ["error line 3: the chain can't change once the test has begun"]
    expect send("b", "{one_frame_waiting}retune 999 hop=1 channel=1\n") == ""
    expect send("b", "retune 1ms hop=1 channel=2\n") == "{its_report}\n"
    expect last_lines("b", "frame 999 data 02\n")
      == ["error line 5: the time can't go back from 1000 to 999"]
  })
}

test "both directions get away from a spell, and the one that has been quiet longer goes first"
    with scenarios {
  script = """
    hop channel=1 rate=8k queue=2 retries=0
    interference channel=1 from=0 until=1s
    frame 0 data aa
    retune 5ms hop=1 channel=2
    frame 5ms data bb
    frame 5ms data cc from=1 to=0
    end

    """

  with_server(() => {
    expect last_lines("a", script) == [
      "dropped 1 class=data sent=0 at=1000 losses=1 hop=1 why=interference",
      "delivered 3 class=data sent=5000 at=6000 losses=0 bytes=cc from=1 to=0",
      "delivered 2 class=data sent=5000 at=7000 losses=0 bytes=bb",
      "done delivered=2 dropped=1",
    ]
  })
}

test "a hop's new channel can be the worse one" with scenarios {
  script = """
    hop channel=1 rate=8k queue=2 retries=0
    interference channel=2 from=0 until=1s
    frame 0 data aa
    frame 0 data bb
    retune 1000 hop=1 channel=2
    end

    """

  with_server(() => {
    expect last_lines("a", script) == [
      "delivered 1 class=data sent=0 at=1000 losses=0 bytes=aa",
      "dropped 2 class=data sent=0 at=2000 losses=1 hop=1 why=interference",
      "done delivered=1 dropped=1",
    ]
  })
}

test "a moved hop's frame keeps its wait for a retry, and its place" with scenarios {
  script = """
    hop channel=1 rate=8k queue=2 retries=1 backoff=5ms
    interference channel=1 from=0 until=1s
    frame 0 data aa
    frame 0 data bb
    retune 2ms hop=1 channel=2
    end

    """

  with_server(() => {
    expect last_lines("a", script) == [
      "delivered 1 class=data sent=0 at=7000 losses=1 bytes=aa",
      "delivered 2 class=data sent=0 at=8000 losses=0 bytes=bb",
      "done delivered=2 dropped=0",
    ]
  })
}

test "two hops that worked side by side take turns once one is moved" with scenarios {
  script = """
    hop channel=1 rate=8k queue=2
    hop channel=2 rate=8k queue=2
    frame 0 data a1 from=0 to=1
    frame 0 data b1 from=1 to=2
    retune 5ms hop=1 channel=2
    frame 5ms data a2 from=0 to=1
    frame 5ms data b2 from=1 to=2
    end

    """

  with_server(() => {
    expect last_lines("a", script) == [
      "delivered 2 class=data sent=0 at=1000 losses=0 bytes=b1 from=1 to=2",
      "delivered 1 class=data sent=0 at=1000 losses=0 bytes=a1 from=0 to=1",
      "delivered 4 class=data sent=5000 at=6000 losses=0 bytes=b2 from=1 to=2",
      "delivered 3 class=data sent=5000 at=7000 losses=0 bytes=a2 from=0 to=1",
      "done delivered=4 dropped=0",
    ]
  })
}

test "a hop that's waiting for its turn starts at once on a free channel" with scenarios {
  script = """
    hop channel=1 rate=8k queue=2
    hop channel=1 rate=8k queue=2
    frame 0 data aa size=5 from=1 to=2
    frame 0 data bb from=0 to=1
    retune 2ms hop=1 channel=2
    end

    """

  with_server(() => {
    expect last_lines("a", script) == [
      "delivered 2 class=data sent=0 at=3000 losses=0 bytes=bb from=0 to=1",
      "delivered 1 class=data sent=0 at=5000 losses=0 bytes=aa from=1 to=2",
      "done delivered=2 dropped=0",
    ]
  })
}

test "of two moves in one microsecond the later counts, even for a frame sent before them"
    with scenarios {
  script = """
    hop channel=1 rate=8k queue=2 retries=0
    interference channel=1 from=0 until=1s
    interference channel=2 from=0 until=1s
    frame 0 data aa
    retune 0 hop=1 channel=2
    retune 0 channel=3 hop=1
    wait 1s
    end

    """

  with_server(() => {
    expect last_lines("a", script) == [
      "delivered 1 class=data sent=0 at=1000 losses=0 bytes=aa",
      "time 1000",
      "done delivered=1 dropped=0",
    ]
  })
}

test "a bad retune ends a test after its frames' reports" with scenarios {
  (line, complaint) = each(
    ("retune 5 hop=1", "channel is missing"),
    ("retune 5 channel=2", "hop is missing"),
    ("retune 5 hop=0 channel=2", "hop must be from 1 to 64, written like 12"),
    ("retune 5 hop=2 channel=2", "there's no hop 2, since the chain has 1"),
    ("retune 5 hop=1 channel=256", "channel must be from 0 to 255, written like 12"),
    ("retune 4 hop=1 channel=2", "the time can't go back from 5 to 4"),
  )

  with_server(() => {
    expect last_lines("a", "hop channel=1 rate=8k queue=2\nframe 5 data aa\n{line}\n")
      == ["delivered 1 class=data sent=5 at=1005 losses=0 bytes=aa", "error line 3: {complaint}"]
  })
}

test "a chain with no hops has none to move" with scenarios {
  with_server(() => {
    expect last_lines("a", "retune 0 hop=1 channel=2\n")
      == ["error line 1: there's no hop 1, since the chain has 0"]
  })
}
