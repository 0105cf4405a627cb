// What becomes of frames: first one way, then both ways, and then in bursts.
import server/scenarios
import /src/main { with_server }
import ./client { last_lines, pour, send }

test "with no hops, a frame returns as it's sent" with scenarios {
  with_server(() => {
    expect send("a", "frame 2ms voice 6869\r\n")
      == "delivered 1 class=voice sent=2000 at=2000 losses=0 bytes=6869\n"
    expect last_lines("a", "end\n") == ["done delivered=1 dropped=0"]
  })
}

test "frames return with arrival times, or as notices" with scenarios {
  with_server(() => {
    expect send("a", "hop channel=1 rate=8k queue=1\nframe 0 data 0102\nframe 1ms data 03\n")
      == "dropped 2 class=data sent=1000 at=1000 losses=0 hop=1 why=queue_full\n"
    expect last_lines("a", "end\n")
      == ["delivered 1 class=data sent=0 at=2000 losses=0 bytes=0102", "done delivered=1 dropped=1"]
  })
}

test "a frame that runs out of retries is dropped where it was lost" with scenarios {
  with_server(() => {
    script = """
      seed 7
      hop channel=1 rate=8k queue=1
      hop channel=2 rate=8k queue=1 loss=100% retries=2 backoff=5ms
      frame 0 voice 01
      end

      """

    expect last_lines("a", script) == [
      "dropped 1 class=voice sent=0 at=19000 losses=3 hop=2 why=noise",
      "done delivered=0 dropped=1",
    ]
  })
}

test "the later of two seeds counts" with scenarios {
  description = "seed 1\nhop channel=1 rate=8k queue=4 retries=0 loss=50%\n"
  frames = "frame 0 data a1\nframe 0 data a2\nframe 0 data a3\nframe 0 data a4\nend\n"
  with_server(() => {
    expect last_lines("a", "{description}seed 7\n{frames}") == [
      "dropped 1 class=data sent=0 at=1000 losses=1 hop=1 why=noise",
      "delivered 2 class=data sent=0 at=2000 losses=0 bytes=a2",
      "delivered 3 class=data sent=0 at=3000 losses=0 bytes=a3",
      "delivered 4 class=data sent=0 at=4000 losses=0 bytes=a4",
      "done delivered=3 dropped=1",
    ]

    expect last_lines("b", description + frames) == [
      "dropped 1 class=data sent=0 at=1000 losses=1 hop=1 why=noise",
      "dropped 2 class=data sent=0 at=2000 losses=1 hop=1 why=noise",
      "dropped 3 class=data sent=0 at=3000 losses=1 hop=1 why=noise",
      "delivered 4 class=data sent=0 at=4000 losses=0 bytes=a4",
      "done delivered=1 dropped=3",
    ]
  })
}

test "overlapping spells don't add up" with scenarios {
  hop = "hop channel=1 rate=8k queue=4 retries=0\n"
  spell = "interference channel=1 from=0 until=1s loss=50%\n"
  frames = List.filled_by(1000, i => "frame {i}ms data aa\n").join("")
  with_server(() => {
    with_one = pour("{hop}{spell}{frames}end\n")
    expect with_one.last() == "done delivered=499 dropped=501"
    expect pour("{hop}{spell}{spell}{frames}end\n") == with_one
  })
}

test "voice displaces data that's waiting for a retry, whose loss is still counted" with scenarios {
  script = """
    hop channel=1 rate=8k queue=1 backoff=5ms
    interference channel=1 from=0 until=1ms
    frame 0 data aa
    frame 2ms voice bb
    end

    """

  with_server(() => {
    expect last_lines("a", script) == [
      "dropped 1 class=data sent=0 at=2000 losses=1 hop=1 why=displaced",
      "delivered 2 class=voice sent=2000 at=3000 losses=0 bytes=bb",
      "done delivered=1 dropped=1",
    ]
  })
}

test "the clock can pass the latest time that a caller may name, and hex returns in lower case"
    with scenarios {
  with_server(() => {
    expect last_lines("a", "hop channel=1 rate=8k queue=1\nframe 10000000000s data AbCd\nend\n")
      == [
        "delivered 1 class=data sent=10000000000000000 at=10000000000002000 losses=0 bytes=abcd",
        "done delivered=1 dropped=0",
      ]
  })
}

test "each direction has its own queue, and outward wins a tie" with scenarios {
  script = """
    hop channel=1 rate=8k queue=1
    frame 0 data aa from=1 to=0
    frame 0 data bb
    frame 0 data cc from=1 to=0
    end

    """

  with_server(() => {
    expect last_lines("a", script) == [
      "dropped 3 class=data sent=0 at=0 losses=0 hop=1 why=queue_full from=1 to=0",
      "delivered 2 class=data sent=0 at=1000 losses=0 bytes=bb",
      "delivered 1 class=data sent=0 at=2000 losses=0 bytes=aa from=1 to=0",
      "done delivered=2 dropped=1",
    ]
  })
}

test "voice going back goes first, and then the directions take turns" with scenarios {
  script = """
    hop channel=1 rate=8k queue=3
    frame 0 data a1
    frame 0 data a2
    frame 0 data a3
    frame 0 data b1 from=1 to=0
    frame 0 voice cc from=1 to=0
    end

    """

  with_server(() => {
    expect last_lines("a", script) == [
      "delivered 5 class=voice sent=0 at=1000 losses=0 bytes=cc from=1 to=0",
      "delivered 1 class=data sent=0 at=2000 losses=0 bytes=a1",
      "delivered 4 class=data sent=0 at=3000 losses=0 bytes=b1 from=1 to=0",
      "delivered 2 class=data sent=0 at=4000 losses=0 bytes=a2",
      "delivered 3 class=data sent=0 at=5000 losses=0 bytes=a3",
      "done delivered=5 dropped=0",
    ]
  })
}

test "voice that's passing back through a relay displaces the relay's own data" with scenarios {
  script = """
    hop channel=1 rate=8k queue=2
    hop channel=2 rate=8k queue=2
    frame 0 data aa size=5 from=1 to=0
    frame 0 data bb from=1 to=0
    frame 0 voice cc from=2 to=0
    end

    """

  with_server(() => {
    expect last_lines("a", script) == [
      "dropped 2 class=data sent=0 at=1000 losses=0 hop=1 why=displaced from=1 to=0",
      "delivered 1 class=data sent=0 at=5000 losses=0 bytes=aa from=1 to=0",
      "delivered 3 class=voice sent=0 at=6000 losses=0 bytes=cc from=2 to=0",
      "done delivered=2 dropped=1",
    ]
  })
}

test "a dead first hop only stops the frame that has to cross it" with scenarios {
  script = """
    hop channel=1 rate=8k queue=2 loss=100% retries=1
    hop channel=2 rate=8k queue=2
    hop channel=3 rate=8k queue=2
    frame 0 data aa from=1 to=3
    frame 10ms data bb from=3 to=0
    frame 20ms data cc from=2 to=1
    end

    """

  with_server(() => {
    expect last_lines("a", script) == [
      "delivered 1 class=data sent=0 at=2000 losses=0 bytes=aa from=1 to=3",
      "dropped 2 class=data sent=10000 at=14000 losses=2 hop=1 why=noise from=3 to=0",
      "delivered 3 class=data sent=20000 at=21000 losses=0 bytes=cc from=2 to=1",
      "done delivered=2 dropped=1",
    ]
  })
}

test "voice that waits for a retry doesn't hold up the other direction" with scenarios {
  script = """
    hop channel=1 rate=8k queue=2 back_rate=4k back_loss=100% retries=1 backoff=5ms
    frame 0 voice aa from=1 to=0
    frame 0 data bb from=0 to=1
    end

    """

  with_server(() => {
    expect last_lines("a", script) == [
      "delivered 2 class=data sent=0 at=3000 losses=0 bytes=bb from=0 to=1",
      "dropped 1 class=voice sent=0 at=9000 losses=2 hop=1 why=noise from=1 to=0",
      "done delivered=1 dropped=1",
    ]
  })
}

// Returns the numbers of the frames that a test drops, and checks that bursts dropped them all.
fn lost_to_bursts(description: Str, times: [Int], size: Int) -> List<Int> {
  frames = times.map(time => "frame {time} data aa size={size}\n").join("")
  lines = pour("{description}\n{frames}end\n")
  drops = lines.filter(line => line.starts_with("dropped "))
  expect drops.all(line => line.ends_with(" why=burst"))
  expect lines.last() == "done delivered={times.size - drops.size} dropped={drops.size}"
  drops.filter_map(line => line.words().get(1)?.to_int())
}

test "bursts take their share of a heartbeat that's in step with them" with scenarios {
  set_time_limit(120s)
  (burst, fewest, most) = each(("100ms", 880, 1130), ("600ms", 5800, 6200), ("1s", 10_000, 10_000))
  hop = "hop channel=1 rate=1M queue=4 retries=0 burst={burst} every=1s"
  delay = each(0, 500_000, 990_000)
  times = List.filled_by(10_000, second => second * 1_000_000 + delay)
  with_server(() => {
    expect fewest <= lost_to_bursts("seed {each(0..3)}\n{hop}", times, 60).size <= most
  })
}

test "each period is out for exactly its burst" with scenarios {
  hop = "hop channel=1 rate=8M queue=1 retries=0 burst=4 every=10"
  with_server(() => {
    lost = lost_to_bursts(hop, List.filled_by(1000, time => time), 1)
    expect lost.map(number => (number - 1) / 10) == List.filled_by(400, i => i / 4)
  })
}
