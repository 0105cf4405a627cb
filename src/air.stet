// Decides which attempts get through.
//
// It keeps no generator. Each draw comes from the seed and from what the draw is about, so changing
// one part of a test doesn't reshuffle the luck of the rest.
import random
import ./frames { Loss, Micros }
import ./interference { Interference }
import ./plan { Chance, Channel, HopPlan, Leg, Plan, certain }

// One try at sending a frame over a hop.
pub data Attempt {
  leg: Leg,
  channel: Channel,
  frame_number: Int,
  earlier_failures: Int,  // of this frame, on this hop
  start: Micros,
  end: Micros,  // the first microsecond after it
} where start < end

pub type Air {
  pub readonly seed: Int,
  pub readonly hops: List<HopPlan>,
  interference: Map<Channel, Interference>,
}

pub fn Air.new(plan: Plan) -> Air {
  claim result.seed == plan.seed and result.hops == plan.hops

  var interference = Map<Channel, Interference>()
  for channel, spells in plan.spells.group_by(spell => spell.channel) {
    interference[channel] = Interference.new(spells)
  }

  Air { seed: plan.seed, hops: plan.hops, interference }
}

// Returns why an attempt is lost, or none if it gets through.
pub fn Air.loss(self, attempt: Attempt) -> Loss? {
  hop = @hops[attempt.leg.hop]
  worst_spell = @interference.get(attempt.channel)?.worst(attempt.start, attempt.end) else 0
  if @meets_burst(attempt) { return :burst }
  if @is_unlucky(attempt, :interference, worst_spell) { return :interference }
  if @is_unlucky(attempt, :noise, hop.loss_going(attempt.leg.direction)) { return :noise }
  none
}

fn Air.meets_burst(self, attempt: Attempt) -> Bool {
  bursts = @hops[attempt.leg.hop].bursts else return false

  // This ends by its second pass, since an attempt that covers a whole period meets its burst.
  for cycle in attempt.start / bursts.period..=(attempt.end - 1) / bursts.period {
    var luck = @dice(:burst, [attempt.leg.hop, cycle])
    period_start = cycle * bursts.period
    period_end = period_start + bursts.period
    from = period_start + luck.below(bursts.period)
    until = from + bursts.length
    if attempt.overlaps(from, min(until, period_end)) { return true }

    // What runs past the period's end covers its start, so that every moment has the same chance.
    if until > period_end and attempt.overlaps(period_start, until - bursts.period) { return true }
  }

  false
}

fn Attempt.overlaps(self, from: Int, until: Int) -> Bool { from < @end and @start < until }

fn Air.is_unlucky(self, attempt: Attempt, kind: Loss, chance: Chance) -> Bool {
  // A test would need a million draws to see a slip at either end.
  claim if chance == 0 { not result }
  claim if chance == certain { result }

  var luck = @dice(kind, [attempt.leg.hop, attempt.frame_number, attempt.earlier_failures])
  luck.below(certain) < chance
}

// Returns a generator that depends only on the seed, the kind of loss and the keys.
fn Air.dice(self, kind: Loss, keys: [Int]) -> random.Rng {
  var rng = random.stream(@seed, Int(kind))
  for key in keys { rng = random.stream(rng.next(), key) }
  rng
}
