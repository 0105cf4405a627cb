import ./plan { HopPlan }

fn noisy_air(seed: Int, loss: Chance) -> Air {
  hop = HopPlan { channel: 1, rate: 1, queue_size: 1, loss }
  Air.new(Plan { seed, hops: [hop, hop] })
}

// Says which of 10,000 frames lose an attempt.
fn losses(air: Air, hop: Size = 0, earlier_failures: Int = 0) -> List<Bool> {
  List.filled_by(
    10_000,
    frame_number => air.loss(Attempt { hop, frame_number, earlier_failures }) is not none,
  )
}

// The bounds on counts in this file are four standard deviations wide on each side.
test "noise loses its share of attempts" {
  expect not losses(noisy_air(1, 0)).has(true)
  expect not losses(noisy_air(1, certain)).has(false)
  expect 880 <= losses(noisy_air(each(0..3), certain / 10)).count(is_lost => is_lost) <= 1120
}

test "another seed, hop or retry has luck of its own" {
  air = noisy_air(1, certain / 2)
  first = losses(air)
  for other in [
    losses(noisy_air(2, certain / 2)),
    losses(air, hop: 1),
    losses(air, earlier_failures: 1),
  ] {
    var agreements = 0
    for index, is_lost in other { agreements += Int(is_lost == first[index]) }
    expect 4800 <= agreements <= 5200
  }
}
