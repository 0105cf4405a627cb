// How much a chain has left to do. The proofs use this to show that a run ends, and that its clock
// can't overflow on the way.
import ./frames { Micros, max_timestamp }
import ./queue { Queue, events_per_hop, longest_wait }
import ./plan { HopPlan, max_hops, max_queued_frames }

// Returns the most starts and ends of transmissions that are still to come, with no more frames.
pub spec fn events_left(queues: [Queue]) -> Int {
  claim result >= 0

  if queues.size == 0 {
    0
  } else {
    queues[0].events_left(queues.size - 1) + events_left(queues[1..])
  }
}

// Returns how many times the clock can move before a transmission starts or ends, or a run pauses.
pub spec fn waits_left(queues: [Queue], now: Int, limit: Micros?) -> Int {
  claim result >= 0

  queues.count(queue => is_later(queue.next_event(), now))
    + if is_later(limit, now) { 1 } else { 0 }
}

pub spec fn is_later(moment: Micros?, now: Int) -> Bool { moment is some(time) and time > now }

pub const most_events = events_per_hop * max_hops * max_queued_frames

// Returns a time that the clock can't pass before the next event. Each event adds one wait to it.
pub spec fn horizon(queues: [Queue]) -> Int {
  max_timestamp + (most_events - events_left(queues) + 1) * longest_wait
}

pub proof fn events_are_limited(queues: [Queue], plans: [HopPlan]) {
  require queues.size == plans.size and queues.size <= max_hops
  require every index, queue in queues { queue.frames_held() <= plans[index].queue_size }

  claim events_left(queues) <= events_per_hop * max_hops * plans.sum(plan => plan.queue_size)

  if queues.size > 0 { events_are_limited(queues[1..], plans[1..]) }
}

pub proof fn one_queue_changes(before: [Queue], after: [Queue], index: Int) {
  require 0 <= index < before.size and after.size == before.size
  require every other in 0..before.size { other == index or after[other] == before[other] }

  claim events_left(after) - after[index].events_left(after.size - 1 - index)
    == events_left(before) - before[index].events_left(before.size - 1 - index)

  if index == 0 {
    prove after[1..] == before[1..]
  } else {
    one_queue_changes(before[1..], after[1..], index - 1)
  }
}
