import ./frames { FrameSize, Trip }
import ./helpers { Event, byte_a_microsecond, carry }
import ./plan { Channel, HopPlan, QueueSize, Spell, certain }
import ./protocol { Retune }

fn hop_on(channel: Channel, queue_size: QueueSize) -> HopPlan {
  HopPlan { channel, rate: byte_a_microsecond, queue_size }
}

fn dead_hop(queue_size: QueueSize) -> HopPlan {
  HopPlan { ..hop_on(1, queue_size), loss: certain, retries: 2, backoff: 100 }
}

fn data_frame(sent: Timestamp, size: FrameSize, trip: Trip? = none) -> Event {
  :frame(Frame { sent, class: :data, size, payload: [1], trip })
}

fn voice_frame(sent: Timestamp, size: FrameSize, trip: Trip? = none) -> Event {
  :frame(Frame { sent, class: :voice, size, payload: [2], trip })
}

fn going(from: Site, to: Site) -> Trip { Trip { from, to } }

fn move(time: Timestamp, hop: HopIndex, channel: Channel) -> Event {
  :retune(Retune { time, hop, channel })
}

// Returns just the number, time and outcome of each report.
fn fates(plan: Plan, events: [Event]) -> List<(Int, Micros, Outcome)> {
  carry(plan, events).map(report => (report.number, report.at, report.outcome))
}

test "a frame takes its bits over the rate, rounded up, and the overhead" {
  plan = Plan { hops: [HopPlan { channel: 1, rate: 9600, queue_size: 1, overhead: 500 }] }
  expect fates(plan, [data_frame(1000, 100)]) == [(1, 1000 + 83_334 + 500, :delivered)]
}

test "the slowest and the fastest rates are exact" {
  slowest = HopPlan { channel: 1, rate: 1, queue_size: 1, overhead: 10_000_000 }
  expect fates(Plan { hops: [slowest] }, [data_frame(0, 4096)]) == [(1, 32_778_000_000, :delivered)]
  fastest = HopPlan { channel: 1, rate: 100_000_000_000, queue_size: 1 }
  expect fates(Plan { hops: [fastest] }, [data_frame(0, each(1, 4096))]) == [(1, 1, :delivered)]
}

test "frames wait their turn, and hops work side by side" {
  plan = Plan { hops: [hop_on(1, 2), hop_on(2, 2)] }
  expect fates(plan, [data_frame(0, 10), data_frame(1, 10), data_frame(500, 5)])
    == [(1, 20, :delivered), (2, 30, :delivered), (3, 510, :delivered)]
}

test "a queue's size counts the frame on the air, whose place is free as it ends" {
  expect fates(Plan { hops: [hop_on(1, 1)] }, [
    data_frame(0, 10),
    data_frame(9, 10),
    data_frame(10, 10),
  ]) == [(2, 9, :dropped(0, :queue_full)), (1, 10, :delivered), (3, 20, :delivered)]
}

test "a hop makes room for a frame that arrives just as its own leaves" {
  plan = Plan { hops: [hop_on(1, 2), hop_on(2, 1)] }
  expect fates(plan, [data_frame(0, 10), data_frame(0, 10)])
    == [(1, 20, :delivered), (2, 30, :delivered)]
}

test "a slow hop further on is where frames are dropped" {
  plan = Plan { hops: [hop_on(1, 2), HopPlan { channel: 2, rate: 8000, queue_size: 1 }] }
  expect fates(plan, [data_frame(0, 10), data_frame(0, 10)])
    == [(2, 20, :dropped(1, :queue_full)), (1, 10_010, :delivered)]
}

test "hops that share a channel take turns" {
  plan = Plan { hops: [hop_on(1, 3), hop_on(1, 1)] }
  expect fates(plan, List.filled(3, data_frame(0, 10)))
    == [(1, 20, :delivered), (2, 40, :delivered), (3, 60, :delivered)]
}

test "hops that aren't neighbors share a channel too" {
  // The first hop takes the channel from 12 to 112, so the third has to wait.
  plan = Plan { hops: [hop_on(1, 1), hop_on(2, 1), hop_on(1, 1)] }
  expect fates(plan, [data_frame(0, 10), data_frame(12, 100)])
    == [(1, 122, :delivered), (2, 312, :delivered)]
}

test "each of the 256 channels is shared only with itself" {
  frames = List.filled(2, data_frame(0, 10))
  for first in 0..256 {
    for second in [first] + List.filled_by(8, bit => first ^ (1 << bit)) {
      reports = carry(Plan { hops: [hop_on(first, 2), hop_on(second, 2)] }, frames)
      expect reports[1].at == if first == second { 40 } else { 30 }
    }
  }
}

test "voice passes waiting data, but doesn't cut off what's on the air" {
  frames = [data_frame(0, 10), data_frame(1, 10), voice_frame(2, 10), voice_frame(3, 10)]
  expect fates(Plan { hops: [hop_on(1, 4)] }, frames)
    == [(1, 10, :delivered), (3, 20, :delivered), (4, 30, :delivered), (2, 40, :delivered)]
}

test "voice passes data that was sent just before it in the same microsecond" {
  expect fates(Plan { hops: [hop_on(1, 2)] }, [data_frame(0, 10), voice_frame(0, 10)])
    == [(2, 10, :delivered), (1, 20, :delivered)]
}

test "in a full queue voice displaces the newest data, and never voice or what's on the air" {
  frames = [
    data_frame(0, 10),
    data_frame(1, 10),
    data_frame(2, 10),
    voice_frame(3, 10),
    voice_frame(4, 10),
    voice_frame(5, 10),
  ]

  expect fates(Plan { hops: [hop_on(1, 3)] }, frames) == [
    (3, 3, :dropped(0, :displaced)),
    (2, 4, :dropped(0, :displaced)),
    (6, 5, :dropped(0, :queue_full)),
    (1, 10, :delivered),
    (4, 20, :delivered),
    (5, 30, :delivered),
  ]
}

test "voice gets a shared channel out of turn" {
  plan = Plan { hops: [hop_on(1, 2), hop_on(1, 2)] }
  expect fates(plan, [data_frame(0, 10), voice_frame(5, 10)])
    == [(2, 30, :delivered), (1, 40, :delivered)]
}

test "each retry waits twice as long, and later data doesn't pass it" {
  expect fates(Plan { hops: [dead_hop(2)] }, [data_frame(0, 10), data_frame(0, 10)])
    == [(1, 330, :dropped(0, :lost(:noise))), (2, 660, :dropped(0, :lost(:noise)))]
}

test "the wait goes on doubling, up to the fifteenth retry of the longest backoff" {
  retries = each(0..=15)
  backoff = each(1, 10_000_000)
  plan = Plan { hops: [HopPlan { ..dead_hop(1), retries, backoff }] }
  at = 10 * (retries + 1) + backoff * (2.pow(retries) - 1)
  expect carry(plan, [data_frame(0, 10)]).map(report => (report.at, report.losses))
    == [(at, retries + 1)]
}

test "voice passes data that's waiting for a retry, which then waits for all of voice's" {
  expect fates(Plan { hops: [dead_hop(2)] }, [data_frame(0, 10), voice_frame(20, 10)])
    == [(2, 350, :dropped(0, :lost(:noise))), (1, 570, :dropped(0, :lost(:noise)))]
}

test "a hop that's waiting for a retry leaves the channel to others" {
  // The second hop tries at 10, 120 and 330, and the first sends from 50 to 60.
  plan = Plan { hops: [hop_on(1, 1), dead_hop(1)] }
  expect fates(plan, [data_frame(0, 10), data_frame(50, 10)])
    == [(2, 60, :dropped(1, :queue_full)), (1, 340, :dropped(1, :lost(:noise)))]
}

test "each hop has its own retries, which save most frames" {
  lossy = HopPlan { ..hop_on(1, 1), loss: certain / 2, retries: 2 }
  reports = carry(Plan { hops: [lossy, lossy] }, List.filled_by(4000, i => data_frame(i * 100, 10)))

  // Each hop passes 7 in 8, so 3,062 are expected, and 107 is four standard deviations.
  expect 2955 <= reports.count(report => report.outcome is :delivered) <= 3169
  for report in reports {
    if report.outcome is :delivered {
      expect report.at == report.frame.sent + 10 * (2 + report.losses)
    }
  }
}

test "interference spoils what overlaps it on its own channel" {
  hops = [HopPlan { ..hop_on(1, 1), retries: 0 }, HopPlan { ..hop_on(2, 1), retries: 0 }]
  plan = Plan { hops, spells: [Spell { channel: 2, from: 100, until: 200, loss: certain }] }
  expect fates(plan, [data_frame(80, 10)]) == [(1, 100, :delivered)]
  expect fates(plan, [data_frame(81, 10)]) == [(1, 101, :dropped(1, :lost(:interference)))]
  expect fates(plan, [data_frame(189, 10)]) == [(1, 209, :dropped(1, :lost(:interference)))]
  expect fates(plan, [data_frame(190, 10)]) == [(1, 210, :delivered)]
}

test "backoff can outlast a spell" {
  hop = HopPlan { ..hop_on(1, 1), backoff: 40 }
  plan = Plan { hops: [hop], spells: [Spell { channel: 1, from: 0, until: 100, loss: certain }] }
  expect fates(plan, [data_frame(0, 10)]) == [(1, 150, :delivered)]
}

test "a frame takes just the hops between its sites, and is dropped at the first dead one" {
  from = each(0..=4)
  to = each(0..=4)
  if from == to { return }

  // The hops take 10, 100 and so on, so a time spells out which hops were taken.
  var plan = Plan {
    hops: List.filled_by(4, i => HopPlan { ..hop_on(i, 1), overhead: 10.pow(i + 1) - 1 }),
  }

  frames = [data_frame(0, 1, going(from, to))]
  times = [10, 100, 1000, 10_000][min(from, to)..max(from, to)]
  expect fates(plan, frames) == [(1, times.sum(), :delivered)]
  for edit hop in plan.hops { hop.loss = certain }
  expect carry(plan, frames)[0].outcome
    == :dropped(if from < to { from } else { from - 1 }, :lost(:noise))
}

test "a frame that starts at a relay joins those passing through, behind one that has just come" {
  (from, to, hop) = each((0, 2, 1), (2, 0, 0))
  frames = [data_frame(0, 10, going(from, to)), data_frame(10, 10, going(1, to))]
  expect fates(Plan { hops: [hop_on(1, 1), hop_on(2, 1)] }, frames)
    == [(2, 10, :dropped(hop, :queue_full)), (1, 20, :delivered)]
}

test "voice doesn't displace data that's going the other way" {
  frames = [data_frame(0, 10)] + List.filled(2, voice_frame(0, 10, going(1, 0)))
  expect fates(Plan { hops: [hop_on(1, 1)] }, frames)
    == [(3, 0, :dropped(0, :queue_full)), (2, 10, :delivered), (1, 20, :delivered)]
}

test "a tie for a channel goes outward from the last hop, and then back from the first" {
  frames = [(2, 1), (1, 0), (0, 1), (1, 2)].map(((from, to)) => data_frame(0, 10, going(from, to)))
  expect fates(Plan { hops: [hop_on(1, 1), hop_on(1, 1)] }, frames)
    == [(4, 10, :delivered), (3, 20, :delivered), (2, 30, :delivered), (1, 40, :delivered)]
}

test "going back, a hop makes room for a frame that arrives just as its own leaves" {
  plan = Plan { hops: [hop_on(1, 1), hop_on(2, 2)] }
  expect fates(plan, List.filled(2, data_frame(0, 10, going(2, 0))))
    == [(1, 20, :delivered), (2, 30, :delivered)]
}

test "a frame that's on the air when its hop moves meets only the old channel's spells" {
  jammed = each(1, 2)
  plan = Plan {
    hops: [HopPlan { ..hop_on(1, 2), retries: 0 }],
    spells: [Spell { channel: jammed, from: 7, until: 100, loss: certain }],
  }

  lost: Outcome = :dropped(0, :lost(:interference))
  expect fates(plan, [data_frame(0, 10), data_frame(0, 10), move(5, 0, 2)])
    == if jammed == 1 {
      [(1, 10, lost), (2, 20, :delivered)]
    } else {
      [(1, 10, :delivered), (2, 20, lost)]
    }
}

test "a hop that's moved while it's on the air doesn't send both ways at once" {
  (from, to) = each((0, 1), (1, 0))
  expect fates(Plan { hops: [hop_on(1, 1)] }, [
    data_frame(0, 10, going(from, to)),
    move(5, 0, 2),
    voice_frame(5, 10, going(to, from)),
  ]) == [(1, 10, :delivered), (2, 20, :delivered)]
}

test "a hop that's moved while it's on the air keeps its old channel busy, and not the new one" {
  expect fates(Plan { hops: [hop_on(1, 2), hop_on(1, 1), hop_on(2, 1)] }, [
    voice_frame(0, 10, going(0, 1)),
    voice_frame(0, 10, going(0, 1)),
    move(5, 0, 2),
    data_frame(5, 10, going(1, 2)),
    data_frame(5, 10, going(2, 3)),
  ]) == [(1, 10, :delivered), (4, 15, :delivered), (3, 20, :delivered), (2, 25, :delivered)]
}

test "a hop can be moved to a channel that's in use, while it's on the air or not" {
  expect fates(Plan { hops: [hop_on(1, 2), hop_on(2, 1)] }, [
    data_frame(0, 10, going(0, 1)),
    data_frame(0, 10, going(0, 1)),
    data_frame(0, 30, going(1, 2)),
    move(each(5, 10), 0, 2),
  ]) == [(1, 10, :delivered), (3, 30, :delivered), (2, 40, :delivered)]
}

test "of the moves during one attempt the last counts, and the retry is made there" {
  last = each(1, 2, 3)
  plan = Plan {
    hops: [HopPlan { ..hop_on(1, 1), retries: 1 }],
    spells: [1, 2].map(channel => Spell { channel, from: 0, until: 100, loss: certain }),
  }

  expect fates(plan, [data_frame(0, 10), move(3, 0, each(2, 3)), move(6, 0, last)])
    == [(1, 20, if last == 3 { :delivered } else { :dropped(0, :lost(:interference)) })]
}
