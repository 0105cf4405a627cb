// Draws tests from a seed, for the chain and the server to be compared with the model.
import random
import ./frames { Class, Frame, Trip }
import ./helpers { Event, as_events, byte_a_microsecond }
import ./plan { Bursts, HopPlan, Plan, Spell, certain, max_channel, max_retries }
import ./protocol { Retune }

// Returns three channels to choose from. Two differ in just one bit, so they're easily confused.
fn draw_channels(edit rng: random.Rng) -> [Int; 3] {
  first = rng.below(max_channel + 1)
  [first, first ^ (1 << rng.below(8)), rng.below(max_channel + 1)]
}

fn draw_hop(edit rng: random.Rng, channel: Int) -> HopPlan {
  var hop = HopPlan {
    channel,
    rate: byte_a_microsecond,
    queue_size: 1 + rng.below(4),
    overhead: rng.below(2),
    loss: rng.below(3) * certain / 5,
    bursts: if rng.below(2) == 0 { Bursts { length: 1 + rng.below(6), period: 30 } } else { none },
    retries: rng.below(4),
    backoff: rng.below(4),
  }

  if rng.below(3) == 0 { hop.rate = 3_000_000 + rng.below(40_000_000) }
  if rng.below(5) == 0 {
    // This one is bad enough to use many retries.
    hop.loss = certain - rng.below(3) * certain / 10
    hop.retries = max_retries - rng.below(2) * rng.below(12)
  }

  hop
}

// A test whose frames all go from site 0 to the last. Small numbers make for full queues and many
// ties.
fn draw_one_way_test(seed: Int) -> (Plan, List<Frame>) {
  var rng = random.new(seed), plan = Plan { seed }, frames = List<Frame>(), sent = 0
  channels = draw_channels(edit rng)
  for _ in 0..rng.below(6) { plan.hops.push(draw_hop(edit rng, channels[rng.below(3)])) }
  for _ in 0..rng.below(4) {
    from = rng.below(100)
    until = from + 1 + rng.below(20)
    plan.spells.push(Spell {
      channel: channels[rng.below(3)],
      from,
      until,
      loss: certain / (1 + rng.below(2)),
    })
  }

  longest_gap = 1 + rng.below(12)
  for index in 0..rng.below(40) {
    sent += rng.below(longest_gap + 1)
    class: Class = if rng.below(3) == 0 { :voice } else { :data }
    frames.push(Frame { sent, class, size: 1 + rng.below(4), payload: [u8(index)] })
  }

  (plan, frames)
}

// The same test, in which most frames now go between two sites of their own, and some links are
// lopsided.
pub fn draw_two_way_test(seed: Int) -> (Plan, List<Frame>) {
  var (plan, frames) = draw_one_way_test(seed)
  var rng = random.stream(seed, 1)
  for edit frame in frames {
    from = rng.below(plan.hops.size + 1)
    to = rng.below(plan.hops.size + 1)
    if from != to { frame.trip = Trip { from, to } }
  }

  for edit hop in plan.hops {
    if rng.below(2) == 0 { hop.back_rate = 3_000_000 + rng.below(10_000_000) }
    if rng.below(2) == 0 { hop.back_loss = rng.below(4) * certain / 5 }
  }

  (plan, frames)
}

// Mixes moves in among a test's frames, and after them. Most are to a channel that matters.
pub fn with_moves(plan: Plan, frames: [Frame], seed: Int) -> List<Event> {
  var rng = random.stream(seed, 2), events = as_events(frames)
  if plan.hops.is_empty() { return events }
  channels = plan.hops.map(hop => hop.channel) + plan.spells.map(spell => spell.channel)
  for _ in 0..rng.below(40) {
    retune = Retune {
      time: rng.below((frames.last()?.sent else 0) + 30),
      hop: rng.below(plan.hops.size),
      channel: if rng.below(5) == 0 {
        rng.below(max_channel + 1)
      } else {
        channels[rng.below(channels.size)]
      },
    }

    events.insert(rng.below(events.size + 1), :retune(retune))
  }

  events.sorted_by(event => event.time())
}

pub fn draw_test(seed: Int, is_two_way: Bool, has_moves: Bool) -> (Plan, List<Event>) {
  (plan, frames) = if is_two_way { draw_two_way_test(seed) } else { draw_one_way_test(seed) }
  (plan, if has_moves { with_moves(plan, frames, seed) } else { as_events(frames) })
}

// Runs the calling test on each of those four kinds.
pub fn draw_any_test(seed: Int) -> (Plan, List<Event>) {
  draw_test(seed, is_two_way: each(false, true), has_moves: each(false, true))
}
