// Builds a plan from the lines that describe a chain, within the limits on its size.
import ./fields { BadLine }
import ./plan { Plan, max_hops, max_queued_frames, max_spells }
import ./protocol { Description }

pub fn add_to_plan(edit plan: Plan, description: Description) fails BadLine {
  match description {
    :seed(seed) => plan.seed = seed
    :hop(hop) => {
      if plan.hops.size == max_hops {
        fail BadLine { message: "a chain may have at most {max_hops} hops" }
      }

      if plan.hops.sum(earlier => earlier.queue_size) + hop.queue_size > max_queued_frames {
        fail BadLine { message: "the queues may hold at most {max_queued_frames} frames in all" }
      }

      plan.hops.push(hop)
    }
    :spell(spell) => {
      if plan.spells.size == max_spells {
        fail BadLine { message: "a test may have at most {max_spells} spells of interference" }
      }

      plan.spells.push(spell)
    }
  }
}
