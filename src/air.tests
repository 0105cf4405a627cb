import ./frames { Timestamp }
import ./plan { Bursts, Spell }

// It loses nothing. Its rate and queue don't matter to the air.
const plain_hop: HopPlan = HopPlan { channel: 1, rate: 1, queue_size: 1 }

fn outward(hop: Size) -> Leg { Leg { hop, direction: :outward } }

fn during(start: Micros, end: Micros, hop: Size = 0) -> Attempt {
  Attempt { leg: outward(hop), channel: 1, frame_number: 1, earlier_failures: 0, start, end }
}

fn noisy_air(seed: Int, loss: Chance) -> Air {
  hop = HopPlan { ..plain_hop, loss }
  Air.new(Plan { seed, hops: [hop, hop] })
}

fn bursty_air(seed: Int, length: Int, period: Int) -> Air {
  hop = HopPlan { ..plain_hop, bursts: Bursts { length, period } }
  Air.new(Plan { seed, hops: [hop, hop] })
}

// Says which of 10,000 frames lose an attempt. The tests that count these have fixed seeds, and
// allow four standard deviations on each side.
fn losses(air: Air, hop: Size = 0, earlier_failures: Int = 0) -> List<Bool> {
  List.filled_by(
    10_000,
    frame_number => air.loss(Attempt {
      leg: outward(hop),
      channel: 1,
      frame_number,
      earlier_failures,
      start: 0,
      end: 1,
    }) is not none,
  )
}

fn bad_moments(air: Air, from: Micros, until: Micros, hop: Size = 0) -> List<Int> {
  List
    .filled_by(until - from, i => from + i)
    .filter(time => air.loss(during(time, time + 1, hop)) == :burst)
}

// Many cases are drawn, so this allows six standard deviations, and a little more for rare events.
fn is_fair_share(hits: Int, tries: Int, bursts: Bursts) -> Bool {
  chance = F64(bursts.length) / F64(bursts.period)
  expected = chance * F64(tries)
  (F64(hits) - expected).abs() <= 6.0 * (expected * (1.0 - chance)).sqrt() + 4.0
}

test "noise loses its share of attempts" {
  expect not losses(noisy_air(1, 0)).has(true)
  expect not losses(noisy_air(1, certain)).has(false)
  expect 880 <= losses(noisy_air(each(0..3), certain / 10)).count(is_lost => is_lost) <= 1120
}

test "back_loss replaces loss going back, and only then" {
  loss = each(0, certain)
  back_loss: Chance? = each(none, some(0), some(certain))
  air = Air.new(Plan { hops: [HopPlan { ..plain_hop, loss, back_loss }] })
  going_back = Attempt { ..during(0, 1), leg: Leg { hop: 0, direction: :back } }
  expect (air.loss(during(0, 1)) == :noise) == (loss == certain)
  expect (air.loss(going_back) == :noise) == ((back_loss else loss) == certain)
}

test "another seed, hop or retry has luck of its own" {
  air = noisy_air(1, certain / 2)
  first = losses(air)
  for other in [
    losses(noisy_air(2, certain / 2)),
    losses(noisy_air(1 + (1 << 62), certain / 2)),
    losses(air, hop: 1),
    losses(air, earlier_failures: 1),
  ] {
    var agreements = 0
    for index, is_lost in other { agreements += Int(is_lost == first[index]) }
    expect 4800 <= agreements <= 5200
  }
}

test "no two of a frame's attempts share their luck" {
  air = noisy_air(1, certain / 2)
  var patterns = Set<List<Bool>>()
  for earlier_failures in 0..=15 {
    patterns.add(List.filled_by(64, frame_number => {
      air.loss(Attempt { ..during(0, 1), frame_number, earlier_failures }) is none
    }))
  }

  expect patterns.size == 16
}

test "each period has one burst, which may begin anywhere in it and wraps round to its start" {
  air = bursty_air(1, 4, 10)
  var offsets = Set<Int>()
  for start in 0..1000 by 10 {
    moments = bad_moments(air, start, start + 10)
    offset = List.filled_by(10, i => i).find_where(first => {
      moments == List.filled_by(4, i => start + (first + i) % 10).sorted()
    })

    offsets.add(offset else panic("the period doesn't have just one burst"))
  }

  expect offsets == Set.of([0, 1, 2, 3, 4, 5, 6, 7, 8, 9])
}

test "any moment is as likely to be in a burst as any other" (bursts: Bursts, moment: Timestamp) {
  period_start = moment - moment % bursts.period
  airs = List.filled_by(1000, seed => bursty_air(seed, bursts.length, bursts.period))
  for time in [moment, period_start, period_start + bursts.period - 1] {
    hits = airs.count(air => air.loss(during(time, time + 1)) == :burst)
    expect is_fair_share(hits, airs.size, bursts)
  }
}

type Short = Int where 0 <= it < 12

test "every period is out for just its burst, and each part of it gets its share" (
  seed: Int,
  extra_length: Short,
  gap: Short,
) {
  bursts = Bursts { length: 1 + extra_length, period: 1 + extra_length + gap }
  air = bursty_air(seed, bursts.length, bursts.period)
  var hits = List.filled(bursts.period, 0)
  for cycle in 0..500 {
    moments = bad_moments(air, cycle * bursts.period, (cycle + 1) * bursts.period)
    expect moments.size == bursts.length
    for moment in moments { hits[moment % bursts.period] += 1 }
  }

  expect hits.all(count => is_fair_share(count, 500, bursts))
}

test "another seed or hop has bursts of its own" {
  moments = bad_moments(bursty_air(1, 4, 10), 0, 200)
  expect bad_moments(bursty_air(2, 4, 10), 0, 200) != moments
  expect bad_moments(bursty_air(1, 4, 10), 0, 200, hop: 1) != moments
}

test "a burst or a spell covers the same moments in both directions" (seed: Int) {
  hop = HopPlan { ..plain_hop, bursts: Bursts { length: 4, period: 10 } }
  spell = Spell { channel: 1, from: 30, until: 60, loss: certain }
  air = Air.new(Plan { seed, hops: [hop, hop], spells: [spell] })
  for time in 0..100 {
    going_out = during(time, time + 1)
    going_back = Attempt { ..going_out, leg: Leg { hop: 0, direction: :back }, frame_number: 2 }
    expect air.loss(going_back) == air.loss(going_out)
  }
}

test "luck doesn't repeat in a long run, or along a long chain" {
  hop = HopPlan { ..plain_hop, loss: certain / 2 }
  noisy = Air.new(Plan { hops: List.filled(64, hop) })
  bursty_hop = HopPlan { ..hop, loss: 0, bursts: Bursts { length: 1, period: 2 } }
  bursty = Air.new(Plan { hops: List.filled(64, bursty_hop) })

  // Each is a hop, and where its 64 frames or periods begin.
  samples = List.filled_by(64, index => (index, 0)) + List.filled_by(45, bit => (0, 64 << bit))
  var patterns = Set<List<Bool>>()
  for (index, first) in samples {
    patterns.add(List.filled_by(64, i => {
      noisy.loss(Attempt { ..during(0, 1, index), frame_number: first + i }) is none
    }))

    patterns.add(List.filled_by(64, i => {
      bursty.loss(during(2 * (first + i), 2 * (first + i) + 1, index)) is none
    }))
  }

  expect patterns.size == 2 * samples.size
}

test "each of the most spells that a test may have takes effect" {
  spells =
    List.filled_by(10_000, i => Spell { channel: 1, from: 2 * i, until: 2 * i + 1, loss: certain })
  air = Air.new(Plan { hops: [plain_hop], spells: spells.reversed() })

  for time in 0..20_000 {
    expect (air.loss(during(time, time + 1)) is none) == (time % 2 == 1)
  }
}

test "an attempt is lost if any part of it is in a burst" (seed: Int, start: u8, length: u8) {
  air = bursty_air(seed, 3, 40)
  end = Int(start) + length % 90 + 1
  expect (air.loss(during(start, end)) is none) == bad_moments(air, start, end).is_empty()
}

test "a very long attempt doesn't visit every period" {
  expect bursty_air(1, 1, 2).loss(during(1, 1 << 60)) == :burst
}

test "a spell only reaches its own channel" {
  for channel in 0..256 {
    others = List.filled_by(8, bit => channel ^ (1 << bit))
    air = Air.new(Plan {
      hops: ([channel] + others).map(each => HopPlan { ..plain_hop, channel: each }),
      spells: [Spell { channel, from: 0, until: 1, loss: certain }],
    })

    for hop in 0..=8 {
      attempt = Attempt { ..during(0, 1, hop), channel: air.hops[hop].channel }
      expect (air.loss(attempt) is none) == (hop > 0)
    }
  }
}

test "an attempt meets the spells of its own channel, whichever its hop began on" {
  air = Air.new(Plan {
    hops: [plain_hop],
    spells: [1, 2].map(channel => Spell {
      channel,
      from: channel,
      until: channel + 1,
      loss: certain,
    }),
  })

  expect air.loss(Attempt { ..during(1, 2), channel: 2 }) is none
  expect air.loss(Attempt { ..during(2, 3), channel: 2 }) == :interference
}

test "a hop has the same noise and bursts on any channel" (seed: Int, channel: Channel) {
  bursts = Bursts { length: 4, period: 10 }
  hop = HopPlan { ..plain_hop, loss: certain / 2, bursts }
  air = Air.new(Plan { seed, hops: [hop] })
  for time in 0..100 {
    attempt = Attempt { ..during(time, time + 1), frame_number: time }
    expect air.loss(Attempt { ..attempt, channel }) == air.loss(attempt)
  }
}

test "a burst is named before interference, and interference before noise" {
  noisy = HopPlan { ..plain_hop, loss: certain }
  air = Air.new(Plan {
    hops: [noisy, HopPlan { ..noisy, bursts: Bursts { length: 1, period: 1 } }],
    spells: [Spell { channel: 1, from: 0, until: 1, loss: certain }],
  })

  expect air.loss(during(0, 1, hop: 1)) == :burst
  expect air.loss(during(0, 1)) == :interference
  expect air.loss(during(1, 2)) == :noise
}

test "interference and noise each take their share" {
  hop = HopPlan { ..plain_hop, loss: certain / 2 }
  air = Air.new(Plan {
    hops: [hop],
    spells: [Spell { channel: 1, from: 0, until: 1, loss: certain / 2 }],
  })

  expect 7327 <= losses(air).count(is_lost => is_lost) <= 7673
}
