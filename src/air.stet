// Decides which attempts get through.
//
// It keeps no generator. Each draw comes from the seed and from what the draw is about, so changing
// one part of a test doesn't reshuffle the luck of the rest.
import random
import ./frames { Loss, Micros }
import ./plan { Chance, Plan, certain }

// One try at sending a frame over a hop.
pub data Attempt {
  hop: Size,  // an index into the plan's hops
  frame_number: Int,
  earlier_failures: Int,  // of this frame, on this hop
  start: Micros,
  end: Micros,  // the first microsecond after it
} where start < end

pub type Air { plan: Plan }

pub fn Air.new(take plan: Plan) -> Air { Air { plan } }

// Returns why an attempt is lost, or none if it gets through.
pub fn Air.loss(self, attempt: Attempt) -> Loss? {
  if @meets_burst(attempt) { return :burst }
  var luck = @dice(:noise, [attempt.hop, attempt.frame_number, attempt.earlier_failures])
  if happens(@plan.hops[attempt.hop].loss, edit luck) { :noise } else { none }
}

fn Air.meets_burst(self, attempt: Attempt) -> Bool {
  bursts = @plan.hops[attempt.hop].bursts else return false

  // This ends by its second pass, since an attempt that covers a whole period meets its burst.
  for cycle in attempt.start / bursts.period..=(attempt.end - 1) / bursts.period {
    var luck = @dice(:burst, [attempt.hop, cycle])
    from = cycle * bursts.period + luck.below(bursts.period - bursts.length + 1)
    if attempt.overlaps(from, from + bursts.length) { return true }
  }

  false
}

fn Attempt.overlaps(self, from: Int, until: Int) -> Bool { from < @end and @start < until }

fn happens(chance: Chance, edit luck: random.Rng) -> Bool { luck.below(certain) < chance }

// Returns a generator that depends only on the seed, the kind of loss and the keys.
fn Air.dice(self, kind: Loss, keys: [Int]) -> random.Rng {
  var rng = random.stream(@plan.seed, Int(kind))
  for key in keys { rng = random.stream(rng.next(), key) }
  rng
}
