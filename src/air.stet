// Decides which attempts get through.
//
// It keeps no generator. Each draw comes from the seed and from what the draw is about, so changing
// one part of a test doesn't reshuffle the luck of the rest.
import random
import ./frames { Loss }
import ./plan { Chance, Plan, certain }

// One try at sending a frame over a hop.
pub data Attempt {
  hop: Size,  // an index into the plan's hops
  frame_number: Int,
  earlier_failures: Int,  // of this frame, on this hop
}

pub type Air { plan: Plan }

pub fn Air.new(take plan: Plan) -> Air { Air { plan } }

// Returns why an attempt is lost, or none if it gets through.
pub fn Air.loss(self, attempt: Attempt) -> Loss? {
  var luck = @dice(:noise, [attempt.hop, attempt.frame_number, attempt.earlier_failures])
  if happens(@plan.hops[attempt.hop].loss, edit luck) { :noise } else { none }
}

fn happens(chance: Chance, edit luck: random.Rng) -> Bool { luck.below(certain) < chance }

// Returns a generator that depends only on the seed, the kind of loss and the keys.
fn Air.dice(self, kind: Loss, keys: [Int]) -> random.Rng {
  var rng = random.stream(@plan.seed, Int(kind))
  for key in keys { rng = random.stream(rng.next(), key) }
  rng
}
