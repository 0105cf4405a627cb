// Moving the clock with `advance` and `wait`.
import server/scenarios
import /src/main { with_server }
import ./client { last_lines, send }

test "a caller can advance the clock, and answer what has arrived" with scenarios {
  with_server(() => {
    expect send("a", "hop channel=1 rate=8k queue=1\nframe 0 data 01\nadvance 999\n")
      == "time 999\n"
    expect send("a", "advance 1ms\n")
      == "delivered 1 class=data sent=0 at=1000 losses=0 bytes=01\ntime 1000\n"
    expect last_lines("a", "frame 1ms data 02\nend\n") == [
      "delivered 2 class=data sent=1000 at=2000 losses=0 bytes=02",
      "done delivered=2 dropped=0",
    ]
  })
}

test "a reply doesn't wait for the rest of the next line" with scenarios {
  with_server(() => {
    expect send("a", "advance 5\nadv") == "time 5\n"
    expect send("a", "ance 10000000000s\n# a comment\n") == "time 10000000000000000\n"
  })
}

test "an answer that's sent on arrival is on time" with scenarios {
  with_server(() => {
    expect send("a", "hop channel=1 rate=8k queue=1\nframe 0 data 01\nwait 999\n") == "time 999\n"
    expect send("a", "wait {each("1ms", "1s")}\n")
      == "delivered 1 class=data sent=0 at=1000 losses=0 bytes=01\ntime 1000\n"
    expect last_lines("a", "frame 1ms data 02\nwait 1ms\nwait 1s\nwait 1s\nend\n") == [
      "time 1000",
      "delivered 2 class=data sent=1000 at=2000 losses=0 bytes=02",
      "time 2000",
      "time 1000000",
      "done delivered=2 dropped=0",
    ]
  })
}

test "an answer sent on arrival gets the next turn" with scenarios {
  with_server(() => {
    expect send("a", "hop channel=1 rate=8k queue=2\nframe 0 data a1\nframe 0 data a2\nwait 1s\n")
      == "delivered 1 class=data sent=0 at=1000 losses=0 bytes=a1\ntime 1000\n"
    answer = "frame 1000 data bb from=1 to=0\nwait 1500\nwait 1s\nwait 1s\nwait 1s\nend\n"
    expect last_lines("a", answer) == [
      "time 1500",
      "delivered 3 class=data sent=1000 at=2000 losses=0 bytes=bb from=1 to=0",
      "time 2000",
      "delivered 2 class=data sent=0 at=3000 losses=0 bytes=a2",
      "time 3000",
      "time 1000000",
      "done delivered=3 dropped=0",
    ]
  })
}

test "wait reports all of the transmissions that end together" with scenarios {
  script = """
    hop channel=1 rate=8k queue=2
    hop channel=2 rate=8k queue=2
    hop channel=3 rate=8k queue=2
    hop channel=4 rate=8k queue=2
    frame 0 data aa from=4 to=3
    frame 0 data bb from=3 to=2
    frame 0 data cc from=0 to=1
    frame 0 data dd from=1 to=2
    wait 1s
    end

    """

  with_server(() => {
    expect last_lines("a", script) == [
      "delivered 4 class=data sent=0 at=1000 losses=0 bytes=dd from=1 to=2",
      "delivered 3 class=data sent=0 at=1000 losses=0 bytes=cc from=0 to=1",
      "delivered 2 class=data sent=0 at=1000 losses=0 bytes=bb from=3 to=2",
      "delivered 1 class=data sent=0 at=1000 losses=0 bytes=aa from=4 to=3",
      "time 1000",
      "done delivered=4 dropped=0",
    ]
  })
}

test "a spell spoils a frame going back, and the drop doesn't stop wait" with scenarios {
  script = """
    hop channel=1 rate=8k queue=2 retries=0
    interference channel=1 from=0 until=500
    frame 0 data aa from=1 to=0
    frame 0 data bb from=1 to=0
    wait 1s
    end

    """

  with_server(() => {
    expect last_lines("a", script) == [
      "dropped 1 class=data sent=0 at=1000 losses=1 hop=1 why=interference from=1 to=0",
      "delivered 2 class=data sent=0 at=2000 losses=0 bytes=bb from=1 to=0",
      "time 2000",
      "done delivered=1 dropped=1",
    ]
  })
}

test "wait isn't stopped by a delivery that an earlier line reported" with scenarios {
  with_server(() => {
    expect last_lines("a", "frame 5 data 01\nwait 9\nend\n") == [
      "delivered 1 class=data sent=5 at=5 losses=0 bytes=01",
      "time 9",
      "done delivered=1 dropped=0",
    ]
  })
}

test "wait can't go back, and begins the test" with scenarios {
  with_server(() => {
    expect last_lines("a", "wait 5\nwait 4\n")
      == ["time 5", "error line 2: the time can't go back from 5 to 4"]
    expect last_lines("b", "wait 5\nseed 1\n")
      == ["time 5", "error line 2: the chain can't change once the test has begun"]
  })
}
