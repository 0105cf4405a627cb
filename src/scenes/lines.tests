// How the server reads a caller's lines, and which it refuses.
import server/scenarios { write_bytes }
import /src/main { with_server }
import ./client { last_lines, lines_for_pieces, send }

test "a bad line ends the test" with scenarios {
  with_server(() => {
    expect last_lines("a", "# a comment\n\nfly\nframe 0 data 00\n")
      == ["error line 3: unknown command"]
  })
}

test "a first comment is only a comment, even if it looks like HTTP" with scenarios {
  with_server(() => {
    expect last_lines("a", "# over HTTP/1.1\nend\n") == ["done delivered=0 dropped=0"]
  })
}

test "a browser's request can't run a test" with scenarios {
  with_server(() => {
    expect last_lines("a", "POST / HTTP/1.1\r\nHost: a\r\n\r\nframe 0 data 01\nend\n")
      == ["error line 1: unknown command"]
  })
}

test "tabs separate words, and a comment needn't be UTF-8" with scenarios {
  script = concat(["frame\t0\tdata\taa # caf", [0xe9], "\nend\n"])
  with_server(() => {
    expect last_lines("a", script)
      == ["delivered 1 class=data sent=0 at=0 losses=0 bytes=aa", "done delivered=1 dropped=0"]
  })
}

test "spare zeros don't matter" with scenarios {
  script = """
    hop channel=1 rate=8000.0 queue=2 loss=0.000000%
    frame 1.500000ms data aa
    frame 20000.0 data bb
    end

    """

  with_server(() => {
    expect last_lines("a", script) == [
      "delivered 1 class=data sent=1500 at=2500 losses=0 bytes=aa",
      "delivered 2 class=data sent=20000 at=21000 losses=0 bytes=bb",
      "done delivered=2 dropped=0",
    ]
  })
}

test "a value that's too fine, or a point out of place, is still a bad line" with scenarios {
  bad_time = "the time must be a whole number from 0 to 10000000000000000 microseconds,"
    + " written like 1500, 1.5ms or 2s"
  (line, complaint) = each(
    ("frame 1.5001ms data aa", bad_time),
    ("frame 0.5 data aa", bad_time),
    ("frame 1. data aa", bad_time),
    (
      "hop channel=1 rate=8k queue=2.0",
      "queue must be a whole number from 1 to 10000, written like 12",
    ),
    (
      "hop channel=1 rate=8k queue=2 loss=0.00001%",
      "loss must be from 0% to 100%, with at most four decimals",
    ),
  )

  with_server(() => {
    expect last_lines("a", "{line}\n") == ["error line 1: {complaint}"]
  })
}

test "time can't go back, and the chain can't change" with scenarios {
  with_server(() => {
    expect last_lines("a", "frame 5 data 01\nframe 4 data 02\n").last()
      == "error line 2: the time can't go back from 5 to 4"
    expect last_lines("b", "frame 5 data 01\nhop channel=1 rate=8k queue=1\n").last()
      == "error line 2: the chain can't change once the test has begun"
  })
}

test "a chain's size is limited" with scenarios {
  with_server(() => {
    expect last_lines("a", "hop channel=1 rate=8k queue=1\n".repeat(65))
      == ["error line 65: a chain may have at most 64 hops"]
    expect last_lines(
      "b",
      "hop channel=1 rate=8k queue=5000\n".repeat(2) + "hop channel=1 rate=8k queue=1\n",
    ) == ["error line 3: the queues may hold at most 10000 frames in all"]
    expect last_lines("c", "interference channel=1 from=0 until=1\n".repeat(10_001))
      == ["error line 10001: a test may have at most 10000 spells of interference"]
  })
}

test "bad sites, or a wait for the past, end a test after its frames' reports" with scenarios {
  (line, complaint) = each(
    ("frame 5 data bb from=1", "to is missing"),
    ("frame 5 data bb to=0", "from is missing"),
    ("frame 5 data bb from=1 to=1", "from and to must be different sites"),
    ("frame 5 data bb from=2 to=0", "there's no site 2, since the last is 1"),
    ("frame 5 data bb from=0 to=2", "there's no site 2, since the last is 1"),
    ("wait 4", "the time can't go back from 5 to 4"),
  )

  script = "hop channel=1 rate=8k queue=2\nframe 5 data aa from=1 to=0\n{line}\n"
  with_server(() => {
    expect last_lines("a", script) == [
      "delivered 1 class=data sent=5 at=1005 losses=0 bytes=aa from=1 to=0",
      "error line 3: {complaint}",
    ]
  })
}

test "a chain with no hops has only site 0" with scenarios {
  with_server(() => {
    expect last_lines("a", "frame 0 data 01 {each("from=0 to=1", "from=1 to=0")}\n")
      == ["error line 1: there's no site 1, since the last is 0"]
  })
}

// It has both line endings, blank lines, and a comment with characters of several bytes.
const awkward_script = "seed 3\r\n# Hügel → Tal\r\n\r\nhop channel=1 rate=8k queue=2 loss=40%\n"
  + "frame 10 data 0102\r\nframe 10 data 03\n\nframe 10 voice 04\nadvance 2500\r\n"
  + "frame 2500 data 05 size=12\nframe 12ms data 06\n"

test "a script gets the same reply wherever it's cut, and a byte at a time" with scenarios {
  script = awkward_script + each("end\r\n", "frame 3 data 07\n")
  with_server(() => {
    whole = last_lines("whole", script)
    expect whole.size == 7
    expect lines_for_pieces("bytes", script, 1) == whole
    for cut in 1..script.size {
      first = write_bytes("cut-{cut}", script.bytes[..cut], 1ms)
      second = write_bytes("cut-{cut}", script.bytes[cut..], 1s)
      expect second.is_closed()
      expect concat([first.bytes(), second.bytes()]) == "{whole.join("\n")}\n".bytes
    }
  })
}

test "a line at the limit is judged the same wherever its ending is cut" with scenarios {
  size = each(8448, 8449)
  line = "frame 0 data 01".pad_end(size) + each("\n", "\r\n")
  expected = if size == 8448 {
    "delivered 1 class=data sent=0 at=0 losses=0 bytes=01\ndone delivered=1 dropped=0\n"
  } else {
    "error line 1: a line may have at most 8448 bytes\n"
  }

  with_server(() => {
    for cut in 8446..=line.size {
      first = write_bytes("cut-{cut}", line[..cut], 1s)
      rest = if first.is_closed() { "" } else { send("cut-{cut}", "{line[cut..]}end\n") }
      expect first.bytes().utf8_lossy() + rest == expected
    }
  })
}
