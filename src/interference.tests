type Tick = Int where 0 <= it <= 20

test "a lookup agrees with a search of every spell" (
  drawn: List<(Tick, Tick, Chance)>,
  start: Tick,
  length: Tick,
) {
  spells =
    drawn.map(((from, extra, loss)) => Spell { channel: 1, from, until: from + extra + 1, loss })
  end = start + length + 1
  var expected = 0
  for time in start..end {
    for spell in spells {
      if spell.from <= time < spell.until { expected = max(expected, spell.loss) }
    }
  }

  expect Interference.new(spells).worst(start, end) == expected
}
