import ./plan { Chance, Rate }
import ./helpers { frame_line, hop_line, retune_line, spell_line }

// Returns what the caller is told about a line, or "" if it's accepted.
fn complaint(line: [u8]) -> Text {
  _ = parse_line(line) catch e { return e.message }
  ""
}

test "blank lines and comments are skipped" {
  expect parse_line(each("", " \t", "# hop", "  # end")) is none
  expect parse_line("end # that's all") == :act(:end)
}

test "a frame's size is that of its bytes, unless it's given" {
  expect parse_line("frame 7 voice 00fF")
    == :act(:frame(Frame { sent: 7, class: :voice, size: 2, payload: [0, 255] }))
  expect parse_line("frame 7 data 01 size=1200")
    == :act(:frame(Frame { sent: 7, class: :data, size: 1200, payload: [1] }))
  expect complaint("frame 0 data {"ab".repeat(4096)}") == ""
}

test "a time is microseconds, unless it has a unit" {
  expect parse_timestamp(each("1500000", "1500000us", "1500ms", "1.5s", "1.500000s")) == 1_500_000
  expect parse_timestamp("10000000000s") == max_timestamp
}

test "a time that isn't a whole number of microseconds in range is refused" {
  time = each(
    "-1",
    "+1",
    "1.5",
    "0.0001ms",
    ".5s",
    "1.s",
    "s",
    "1m",
    "1.-5s",
    "10000000000000001",
    "9".repeat(30),
  )
  kind = if time.has('.') { "a whole number " } else { "" }
  expect complaint("frame {time} data 00")
    == "the time must be {kind}from 0 to 10000000000000000 microseconds, written like 1500, 1.5ms or 2s"
}

// Writes number / 10^power in full, with `extra` after its last decimal.
fn as_decimal(number: Int, power: Int, extra: Str) -> Text {
  digits = number.zero_pad(power + 1)
  fraction = digits[digits.size - power..] + extra
  digits[..digits.size - power] + if fraction.is_empty() { "" } else { ".{fraction}" }
}

test "in any unit, further zeros change no value, and a further digit is refused" (
  time: Timestamp,
  rate: Rate,
  loss: Chance,
  zero_count: u8,
) {
  zeros = "0".repeat(zero_count)
  too_fine = "{zeros}1{zeros}"
  for (suffix, power) in [("", 0), ("us", 0), ("ms", 3), ("s", 6)] {
    expect parse_line("wait {as_decimal(time, power, zeros)}{suffix}") == :act(:wait(time))
    expect complaint("wait {as_decimal(time, power, too_fine)}{suffix}")
      .starts_with("the time must")
  }

  for (suffix, power) in [("", 0), ("k", 3), ("M", 6), ("G", 9)] {
    field = "rate={as_decimal(rate, power, zeros)}{suffix}"
    expect parse_hop(["channel=1", "queue=1", field]).rate == rate
    expect complaint("hop channel=1 queue=1 rate={as_decimal(rate, power, too_fine)}{suffix}")
      .starts_with("rate must")
  }

  expect parse_hop(["channel=1", "queue=1", "rate=1", "loss={as_decimal(loss, 4, zeros)}%"]).loss
    == loss
  expect complaint("hop channel=1 queue=1 rate=1 loss={as_decimal(loss, 4, too_fine)}%")
    .starts_with("loss must")
}

test "no plain number may have a point" {
  line = each(
    "seed N",
    "hop channel=N rate=1 queue=1",
    "hop channel=1 rate=1 queue=N",
    "hop channel=1 rate=1 queue=1 retries=N",
    "interference channel=N from=0 until=1",
    "frame 0 data aa size=N",
    "frame 0 data aa from=N to=0",
    "frame 0 data aa from=0 to=N",
    "retune 0 hop=N channel=1",
    "retune 0 hop=1 channel=N",
  )
  expect complaint(line.replace("N", "2")) == ""
  expect complaint(line.replace("N", each("2.", "2.0", "2.00"))).ends_with("written like 12")
}

test "a bad frame is refused with the reason" {
  expect complaint("frame 0 data") == "expected frame TIME CLASS HEX"
  expect complaint("frame 0 video 00") == "the class must be voice or data"
  expect complaint("frame 0 data {each("0", "zz")}") == "the bytes must be pairs of hex digits"
  expect complaint("frame 0 data {"ab".repeat(4097)}") == "a frame may have at most 4096 bytes"
  expect complaint("frame 0 data 0102 size={each(1, 4097)}")
    == "size must be from 2 to 4096, written like 12"
  expect complaint("frame 0 data 01 size=1 size=1") == "size is given twice"
  expect complaint("frame 0 data 01 {each("size", "ttl=3")}")
    == "expected NAME=VALUE, where NAME is one of: size from to"
  expect complaint([0xff]) == "the line isn't text"
}

test "a frame may give two different sites, in any order with its size" {
  expect parse_line("frame 7 data 01 to=0 size=9 from=64") == :act(:frame(Frame {
    sent: 7,
    class: :data,
    size: 9,
    payload: [1],
    trip: Trip { from: 64, to: 0 },
  }))

  expect complaint("frame 0 data 01 from=1") == "to is missing"
  expect complaint("frame 0 data 01 to=0") == "from is missing"
  expect complaint("frame 0 data 01 from=1 to=01") == "from and to must be different sites"
  expect complaint("frame 0 data 01 from=1 to={each("65", "-1", "")}")
    == "to must be from 0 to 64, written like 12"
}

test "any frame reads back" (frame: Frame) {
  if 1 <= frame.payload.size <= frame.size {
    expect parse_line(frame_line(frame)) == :act(:frame(frame))
  }
}

test "any hop reads back" (hop: HopPlan) {
  expect parse_line(hop_line(hop)) == :describe(:hop(hop))
}

test "any spell reads back" (spell: Spell) {
  expect parse_line(spell_line(spell)) == :describe(:spell(spell))
}

test "any retune reads back" (retune: Retune) {
  expect parse_line(retune_line(retune)) == :act(:retune(retune))
}

test "a retune has a time, and then both of its fields in either order" {
  expect parse_line("retune 1.5ms {each("hop=64 channel=255", "channel=255 hop=64")}")
    == :act(:retune(Retune { time: 1500, hop: 63, channel: 255 }))
  expect complaint("retune") == "expected retune TIME hop=N channel=C"
  expect complaint("retune hop=1 channel=2").starts_with("the time must be")
  expect complaint("retune 0 hop=65 channel=2") == "hop must be from 1 to 64, written like 12"
  expect complaint("retune 0 hop=1 channel=-1") == "channel must be from 0 to 255, written like 12"
  expect complaint("retune 0 hop=1 hop=1 channel=2") == "hop is given twice"
  expect complaint("retune 0 hop=1 channel=2 rate=8k")
    == "expected NAME=VALUE, where NAME is one of: hop channel"
}

test "every channel reads as itself" {
  for channel in 0..256 {
    expect parse_hop(["channel={channel}", "rate=1", "queue=1"]).channel == channel
    expect parse_spell(["channel={channel}", "from=0", "until=1"]).channel == channel
  }
}

test "a hop's defaults and limits are the ones that callers are told" {
  expect parse_hop(["channel=0", "rate=1", "queue=1"]) == HopPlan {
    channel: 0,
    rate: 1,
    queue_size: 1,
    overhead: 0,
    loss: 0,
    bursts: none,
    retries: 3,
    backoff: 0,
  }

  largest = "hop channel=255 rate=100G queue=10000 overhead=10s loss=100% retries=15 backoff=10s"
  expect parse_line(largest) == :describe(:hop(HopPlan {
    channel: 255,
    rate: 100_000_000_000,
    queue_size: 10_000,
    overhead: 10_000_000,
    loss: 1_000_000,
    retries: 15,
    backoff: 10_000_000,
  }))

  for (name, value) in [("retries", 16), ("overhead", 10_000_001), ("backoff", 10_000_001)] {
    expect complaint("hop channel=1 rate=1 queue=1 {name}={value}")
      .starts_with("{name} must be from 0 to {value - 1}")
  }
}

test "a seed keeps all of its bits" {
  seed = each(0, 7, (1 << 32) + 7, Int.max_value())
  expect parse_line("seed {seed}") == :describe(:seed(seed))
  expect complaint("seed {each("-1", "9223372036854775808")}").starts_with("the seed must be")
}

test "a hop's fields come in any order" {
  expect parse_line("hop channel=1 queue=8 overhead=1ms rate=5.5M")
    == :describe(:hop(HopPlan { channel: 1, rate: 5_500_000, queue_size: 8, overhead: 1000 }))
}

test "a bad hop is refused with the reason" {
  expect complaint("hop channel=1 queue=8") == "rate is missing"
  expect complaint("hop channel=256 rate=1k queue=8")
    == "channel must be from 0 to 255, written like 12"
  expect complaint("hop channel=1 rate=1k queue=0")
    == "queue must be from 1 to 10000, written like 12"
  expect complaint("hop channel=1 rate=0 queue=8")
    == "rate must be from 1 to 100000000000 bits a second, written like 9600, 250k or 5.5M"
}

test "a chance is a percentage" {
  expect parse_hop(["channel=1", "rate=1", "queue=1", "loss=2.5%"]).loss == 25_000
  expect parse_hop(["channel=1", "rate=1", "queue=1", "loss=0.0001%"]).loss == 1
  expect complaint(
    "hop channel=1 rate=1 queue=1 loss={each("0.5", "100.0001%", "-1%", "%", "0.00001%")}"
  ) == "loss must be from 0% to 100%, with at most four decimals"
}

test "back_rate and back_loss have the forms and limits of rate and loss" {
  hop = parse_hop(["channel=1", "rate=1", "queue=1", "back_rate=100G", "back_loss=2.5%"])
  expect hop.back_rate == 100_000_000_000 and hop.back_loss == 25_000
  expect complaint("hop channel=1 rate=1 queue=1 back_rate={each("0", "100000000001")}")
    == "back_rate must be from 1 to 100000000000 bits a second, written like 9600, 250k or 5.5M"
  expect complaint("hop channel=1 rate=1 queue=1 back_loss={each("0.5", "100.0001%")}")
    == "back_loss must be from 0% to 100%, with at most four decimals"
}

test "bursts need a length, and a period that's at least as long" {
  expect parse_hop(["channel=1", "rate=1", "queue=1", "burst=5ms", "every=1s"]).bursts
    == Bursts { length: 5000, period: 1_000_000 }
  expect complaint("hop channel=1 rate=1 queue=1 burst=5") == "every is missing"
  expect complaint("hop channel=1 rate=1 queue=1 every=5") == "burst is missing"
  expect complaint("hop channel=1 rate=1 queue=1 burst=6 every=5")
    == "burst must be from 1 to 5 microseconds, written like 1500, 1.5ms or 2s"
}

test "interference loses everything unless it says otherwise, and has to last" {
  expect parse_line("interference channel=6 from=1s until=2s")
    == :describe(:spell(Spell { channel: 6, from: 1_000_000, until: 2_000_000, loss: certain }))
  expect parse_spell(["channel=6", "from=0", "until=1", "loss=40%"]).loss == 400_000
  expect complaint("interference channel=6 from=5 until=5").starts_with("until must be from 6 to ")
}

test "seed, advance and wait take one value" {
  expect parse_line("advance 2s") == :act(:advance(2_000_000))
  expect complaint(each("advance", "advance 1 2")) == "expected advance TIME"
  expect parse_line("wait 2s") == :act(:wait(2_000_000))
  expect complaint(each("wait", "wait 1 2")) == "expected wait TIME"
  expect complaint(each("seed", "seed 1 2")) == "expected seed NUMBER"
}
