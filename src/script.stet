// What the claims take a caller's commands to ask for.
import ./frames { Frame }
import ./plan { Channel, HopPlan, Plan, Spell }
import ./protocol { Command }

pub spec fn frames_in(commands: [Command]) -> [Frame] {
  commands.flat_map(command => if command is :act(:frame(frame)) { [frame] } else { [] })
}

// Says that a plan is the one that these commands describe.
pub spec fn matches_plan(commands: [Command], plan: Plan) -> Bool {
  plan.hops == hops_in(commands)
    and plan.spells == spells_in(commands)
    and plan.seed == seed_in(commands)
}

pub spec fn hops_in(commands: [Command]) -> [HopPlan] {
  commands.flat_map(command => if command is :describe(:hop(hop)) { [hop] } else { [] })
}

pub spec fn spells_in(commands: [Command]) -> [Spell] {
  commands.flat_map(command => if command is :describe(:spell(spell)) { [spell] } else { [] })
}

pub spec fn seed_in(commands: [Command]) -> Int {
  last = commands.last() else return 0
  if last is :describe(:seed(seed)) { seed } else { seed_in(commands[..commands.size - 1]) }
}

// Returns the channel that a hop was last moved to, if it ever was.
pub spec fn moved_to(commands: [Command], hop: Int) -> Channel? {
  last = try commands.last()
  if last is :act(:retune(retune)) and retune.hop == hop { return retune.channel }
  moved_to(commands[..commands.size - 1], hop)
}
