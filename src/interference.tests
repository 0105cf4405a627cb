type Tick = Int where 0 <= it <= 20

test "a lookup agrees with a search of every spell" (
  drawn: List<(Tick, Tick, Chance)>,
  start: Tick,
  length: Tick,
) {
  spells =
    drawn.map(((from, extra, loss)) => Spell { channel: 1, from, until: from + extra + 1, loss })
  end = start + length + 1
  var expected = 0
  for time in start..end {
    for spell in spells {
      if spell.from <= time < spell.until { expected = max(expected, spell.loss) }
    }
  }

  expect Interference.new(spells).worst(start, end) == expected
}

// Going through all of the spells each time would take 10^11 steps, and run out of the test's time.
test "a long spell doesn't make each lookup visit the short ones within it" {
  short = List.filled_by(9999, i => Spell { channel: 1, from: i, until: i + 1, loss: 2 })
  all_day = Spell { channel: 1, from: 0, until: 1 << 40, loss: 1 }
  interference = Interference.new([all_day] + short)
  for time in 10_000..10_000_000 { expect interference.worst(time, time + 1) == 1 }
}

test "nor does a lookup visit each of many spells that are all in force" {
  stagger = each(0, 1)
  interference = Interference.new(List.filled_by(10_000, i => {
    Spell { channel: 1, from: i * stagger, until: (1 << 40) - i * stagger, loss: i }
  }))

  for time in 10_000..10_000_000 { expect interference.worst(time, time + 1) == 9999 }
}
